import server/scenarios { start }
import ./testing/scenes { dispatcher, with_server }

with scenarios

test "shifts follow the settings, and a time far outside them is refused" {
  with_server(() => {
    start(["TIME_ZONE=Australia/Perth", "SHIFT_STARTS=07:00,15:00,23:00"])
    expect dispatcher().get("/cycles").json_at("shift")
      == `{"start":"2027-03-01T07:00:00Z","end":"2027-03-01T15:00:00Z"}`
    for at in ["0000-01-01T00:00:00Z", "9999-12-31T23:59:59Z"] {
      expect dispatcher().get("/cycles?at={at}").status() == 400
    }
  })
}
