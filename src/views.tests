// What several routes have in common, through the real server.
import server/scenarios
import ./scenes { added, hold, refusal, release, report, sign_in_on_tablet, staff, with_server }

with scenarios

test "a page has 1 to 500 items, and an unknown cursor gives the first" {
  with_server(() => {
    sign_in_on_tablet()
    from = added("mail", "email", ["s1"], "olena@example.com")
    expect report(staff(), ["t1", "tablet", "t1"], from).status() == 201
    expect report(staff(), ["mail"], from).status() == 201
    expect hold(["pw"]).status() == 201 and release(["pw"]).status() == 201

    path = "/customers/olena/{each("history", "thefts", "holds")}"
    for (limit, status) in [(0, 400), (1, 200), (500, 200), (501, 400)] {
      expect staff().get("{path}?limit={limit}").status() == status
    }

    expect staff().get("{path}?cursor=nonsense").body == staff().get(path).body
    expect staff().get("{path}?limit=1&cursor=nonsense").body == staff().get("{path}?limit=1").body
  })
}

test "an unknown id is refused with its place in the request" {
  with_server(() => {
    sign_in_on_tablet()
    for (reply, place) in [
      (report(staff(), ["s1", "nobody"], "2027-01-01T00:00:00Z"), "stolen[1]"),
      (hold(["pw", "sim", "nobody"]), "ids[2]"),
      (staff().get("/customers/olena/sign-in?out_of_reach=nobody"), "out_of_reach[0]"),
    ] {
      expect refusal(reply) == "422 unknown_credential"
      expect reply.text_at("message") == "{place} isn't one of the customer's."
    }
  })
}
