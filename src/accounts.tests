import server/scenarios
import ./scenes { try_password, with_server }

with scenarios

test "the registrar signs in with their password, and no other" {
  with_server(() => {
    expect not try_password("registrar", "the password of registrar").text_at("token").is_empty()
    expect try_password("registrar", "a wrong password").status() == 401
    expect try_password("stranger", "the password of registrar").status() == 401
  })
}
