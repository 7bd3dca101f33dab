# shedder

A Stet package for priority load shedding. Under overload, it turns away the same few users consistently, and not everyone at random.
