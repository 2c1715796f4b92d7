import server/scenarios
import ./scenes { expect_conflict, post_section }
import ./town { with_town }

with scenarios

test "a new section needs an unused id and a known zone" {
  with_town(() => {
    expect_conflict(post_section("mill", "north"), "id_taken")

    unknown = post_section("hill", "west")
    expect unknown.status() == 422 and unknown.text_at("error") == "unknown_id"
    expect unknown.text_at("field") == "zone"
  })
}
