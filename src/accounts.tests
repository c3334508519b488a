import server/scenarios { anonymous, checkpoint, move_clock }
import ./scenes {
  Terms, accept_invitation, email_of, mail_to, new_holder, new_issue, post_issue, try_password,
  use_code, with_server,
}

with scenarios

test "the registrar signs in with their password, and no other" {
  with_server(() => {
    expect not try_password("registrar", "the password of registrar").text_at("token").is_empty()
    expect try_password("registrar", "a wrong password").status() == 401
    expect try_password("stranger", "the password of registrar").status() == 401
  })
}

test "an invited shareholder chooses a password, and can't act as the registrar" {
  with_server(() => {
    (registrar, since) = (scenes.log_in("registrar"), checkpoint())
    expect registrar.post("/invitations", email_of("ann")).status() == 204
    expect try_password("ann", "the password of ann").status() == 401
    ann = accept_invitation("ann", since)

    expect use_code(mail_to("ann", since), "another password").status() == 403
    expect registrar.post("/invitations", email_of("ann")).status() == 409
    expect ann.post("/invitations", email_of("bo")).status() == 403
    expect post_issue(ann).status() == 403
    expect ann.post("/logout", "").status() == 204
    expect ann.post("/logout", "").status() == 401
  })
}

test "a forgotten password is replaced by mail, which ends the old sessions" {
  with_server(() => {
    (registrar, since) = (scenes.log_in("registrar"), checkpoint())
    expect anonymous().post("/forgot-password", email_of("stranger")).status() == 202
    expect anonymous().post("/forgot-password", email_of("registrar")).status() == 202
    expect use_code(mail_to("registrar", since), "a new password").status() == 204
    expect since.outgoing_calls("MAIL").size == 1
    expect registrar.get("/issues").status() == 401
    expect try_password("registrar", "a new password").status() == 200
  })
}

test "a reset code lasts an hour, and a session a day" {
  with_server(() => {
    registrar = scenes.log_in("registrar")
    issue = new_issue(registrar, Terms { rights_per_new_share: 1 })
    for name in ["ann", "bo"] { _ = new_holder(registrar, issue, name, 10) }
    move_clock(11m)  // Codes are sent at least ten minutes apart.
    since = checkpoint()
    for name in ["ann", "bo"] { _ = anonymous().post("/forgot-password", email_of(name)) }
    (anns_mail, bos_mail) = (mail_to("ann", since), mail_to("bo", since))

    move_clock(59m)
    expect use_code(anns_mail, "a new password").status() == 204
    move_clock(2m)
    expect use_code(bos_mail, "a new password").status() == 403

    bo = scenes.log_in("bo")
    move_clock(23h)
    expect bo.get("/issues").status() == 200
    move_clock(2h)
    expect bo.get("/issues").status() == 401
  })
}
