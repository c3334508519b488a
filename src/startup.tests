import server/scenarios { set_peer, start }
import ./scenes { log_in, try_password, with_server }

with scenarios

test "a copy that's starting answers nobody until its address is the registrar's" {
  with_server(() => {
    _ = log_in("registrar")
    set_peer("sql", :slow(200ms))
    start(["REGISTRAR_EMAIL=new@example.com"])
    expect try_password("new", "the password of registrar").status() == 200
  })
}
