import server/scenarios
import ./scenes { admin, loaded, with_mill }

test "every list takes a limit of 1 to 1,000" with scenarios {
  with_mill(loaded("A"), ["F"], _ => {
    for list in ["accounts", "schedules", "machines", "parts", "doubtful-parts", "edits"] {
      filter = if list == "parts" { "&part_number=bracket" } else { "" }
      for (limit, status) in [(0, 400), (1, 200), (1_000, 200), (1_001, 400)] {
        expect admin().get("/{list}?limit={limit}{filter}").status() == status
      }
    }
  })
}
