import messages

with Intl = messages.English {}

test "an alert from before the goods were kept has just its sentence" {
  older = CancellationAlert {
    parcel_id: "1",
    revision: 2,
    title: "Books",
    by: "Siti",
    reason: :taken_back,
    as_accepted: none,
  }

  expect cancellation_wording(older).starts_with("Siti canceled your acceptance of “Books”.")
  expect which_parcel(older) is none
}
