// The rule on setting up the district: its people, canal, supply, seasons and allotments.
part of state

fn is_setup_unchanged(before: State, after: State) -> Bool {
  after.people.all_changes(before.people, (_, _, _) => false)
    and after.canals.all_changes(before.canals, (_, _, _) => false)
    and after.supply.is_unchanged(before.supply)
    and after.seasons.all_changes(before.seasons, (_, _, _) => false)
    and after.accounts.all_changes(before.accounts, (_, was, row) => was?.allotted == row?.allotted)
}
