const a_byte_a_day = [Growth { per_day: 1, limit: none }]

expect lasting(a_byte_a_day, -1) == :already_gone
expect lasting(a_byte_a_day, 0) == :days(0)
expect lasting(a_byte_a_day, 3650) == :days(3650)
expect lasting(a_byte_a_day, 3651) == :over_ten_years

// Files that stop at what they're promised may never use up the room.
expect lasting([Growth { per_day: 3, limit: 10 }], 9) == :days(3)
expect lasting([Growth { per_day: 3, limit: 10 }], 10) == :over_ten_years
