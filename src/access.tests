import server/scenarios { as_user }
import ./main
import ./scenes { staff }

with scenarios

test "a token that's in both lists is only a system's, and one that's in neither is refused" {
  both = "iryna:token-of-iryna-on-staff"
  scenarios.run(main.main, settings: ["SYSTEM_TOKENS={both}", "STAFF_TOKENS={both}"], () => {
    expect staff().get("/policy").status() == 200
    expect staff().get("/customers/olena/history").status() == 403

    stranger = as_user("stranger").with_header("authorization", "Bearer [REDACTED]")
    expect stranger.get("/policy").status() == 401
  })
}
