// A quarter of the notes wear out in a year.
expect estimate(List.filled(365, Count(1000)), 250, destroyed: 5, assumed: 7).days == 4 * 365

expect estimate(List.filled(90, Count(1000)), 250, destroyed: 5, assumed: 7).days == 360
expect estimate(List.filled(89, Count(1000)), 250, destroyed: 5, assumed: 7).days == 7
expect estimate(List.filled(365, Count(1000)), 0, destroyed: 5, assumed: 7).source == :assumed
expect estimate([], 0, destroyed: 5, assumed: 7).source == :assumed
expect estimate(List.filled(90, Count(1)), 1000, destroyed: 5, assumed: 7).days == 1

expect estimate(List.filled(365, Count(books.max_notes)), 1, destroyed: 5, assumed: 7).days
  == 365 * books.max_notes
