import ./players { whole_game }

test "every animal is in its style's band, and is joined to its parent" (seed: u8) {
  generations = whole_game(seed, Style.bully.founder).generations
  columns = lay_out(generations)
  for column, members in columns {
    expect members.map(member => member.seat).sorted() == all_seats() and members[0].seat == you
    for row in 1..herd_size {
      animal = generations[column].animals[members[row].seat]
      (top, bottom) = band(generations[column], animal.habits.style())
      expect top <= row < bottom
      expect members[row].parent_row.map(above => columns[column - 1][above].seat) == animal.parent

      // The player's kin are just those whose line leads back to the player.
      expect (ancestry(columns, Spot { column, row })[column].row == 0) == animal.is_kin
    }
  }
}
