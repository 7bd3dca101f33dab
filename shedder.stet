// Sheds load by priority, so that overload turns away the same few users consistently.

pub module

// A server shares this package's state among its requests, where a panic would end the process.
must only panic explicitly

import ./cutoff
import ./groups
import ./policy
import ./rank

pub type Importance = rank.Importance
pub type Group = rank.Group
pub type Rank = rank.Rank
pub type Cutoff = cutoff.Cutoff
pub type Period = groups.Period
pub type Groups = groups.Groups
pub type Delay = policy.Delay
pub type Percent = policy.Percent
pub type Settings = policy.Settings
pub type Traffic = policy.Traffic
pub type Load = policy.Load
