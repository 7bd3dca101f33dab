// The order in which requests are turned away.

// Requests of a higher importance are shed later. The caller decides what each number stands for.
pub type Importance = u8

// Among requests of the same importance, those of a higher group are shed later.
pub type Group = u8

pub type Rank = ordinary(Importance, Group) | exempt

internal const group_count = 256
internal const importance_count = 256
internal const exempt_position = importance_count * group_count

// How many ranks are below a given one.
internal type Position = Int where 0 <= it <= exempt_position

// The order as SPEC.md gives it. Claims use this, so that they check the arithmetic on positions.
pub spec fn Rank.is_below(self, other: Rank) -> Bool {
  match (self, other) {
    (:exempt, _) => false
    (_, :exempt) => true
    (:ordinary(importance, group), :ordinary(other_importance, other_group)) => {
      importance < other_importance or (importance == other_importance and group < other_group)
    }
  }
}

internal fn Rank.position(self) -> Position {
  match self {
    :ordinary(importance, group) => Int(importance) * group_count + group
    :exempt => exempt_position
  }
}

internal fn Rank.at_position(position: Position) -> Rank {
  claim result.position() == position

  if position == exempt_position { return :exempt }
  :ordinary(u8(position / group_count), u8(position % group_count))
}

// Services pass ranks to each other as "IMPORTANCE/GROUP" or "exempt".
pub Rank is Shown, FromText {
  fn text(self) -> Text {
    match self {
      :ordinary(importance, group) => "{importance}/{group}"
      :exempt => "exempt"
    }
  }

  // Read only what your own services wrote, since anyone else could call their request exempt.
  fn read(text: Str) -> Rank? {
    if text == "exempt" { return :exempt }
    (importance, group) = text.cut('/')
    :ordinary(try read_byte(importance), try read_byte(try group))
  }
}

fn read_byte(digits: Str) -> u8? { u8.of(try digits.to_u64()) }
