stet 55 sha384:26ddffcae810c9e652173bd82c143449b901fbec22662ef3d37be99e9c436ea6b13803723d2f2c6d0cbd96cded67af8a

// All that this program may access.
limits src/main.stet
  may listen on ($HOST or 127.0.0.1):($PORT or 8080)
  may connect to $DATABASE_URL, $SMTP
  nobody may use db.unchecked
  only src/access may use server/tables
  only src/elections may use src/access.own_stake, src/access.own_issues_to_lock, src/access.own_holdings_to_lock
  only src/closing, src/confirmations, src/notices, src/reports may use src/access.for_job
  only src/appointment may use src/access.registrars, members_sql.any_by_name
  only src/appointment, src/invitations may use members.allowed_by_app
  only src/owed_invitations may use src/access.owed_invitations, src/access.invitation_owed_to
  only src/code_mail may use src/access.invitation_turns
  only src/invitations may use src/owed_invitations.stet, src/code_mail.stet
  only src/invitations may use password_reset.invite_by_hand, password_reset.send_codes, new_token.any_token_text
  only src/invitations may use src/accounts.queue_requested_invitation
  only src/accounts may use password_reset.invite
  nobody may use password_reset.queue_code
  only src/strikes may use src/access.elections_to_strike
  only src/closing may use src/access.allotment_times
