// What has been noted of the grids is what a look at each of them would find.
pub fn expect_up_to_date(holdings: Holdings) {
  expect holdings.grid_rounds
    == List.filled_by(holdings.experiment.copies, id => holdings.replicas.get(id)?.round else 0)

  due = holdings.hosted.filter(id => {
    not holdings.replica(id).has_swept() and holdings.replica(id).round < holdings.round_count
  })

  expect holdings.due == Set.of(due)
}
