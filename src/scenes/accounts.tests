// Signing up, sessions and passwords.
import tasks
import server/scenarios { anonymous, as_user, kill, start }
import ./support/bodies { valley }
import ./support/requests { change_password, enter, log_in, send_login, sign_up }
import ./support/set_ups { with_server }

with scenarios

test "nobody signs up with an email address, since no team could add them" {
  with_server(() => {
    joined = anonymous().post("/join", `{"name": "bo@example.com", "password": "a long password"}`)
    expect joined.text_at("error") == "bad_name"
  })
}

test "logging out ends just that session, and that outlasts a restart" {
  with_server(() => {
    _ = sign_up("ann")
    (first, second) = (log_in("ann"), log_in("ann"))
    expect first.post("/logout", "").status() == 204
    expect first.get("/grids").status() == 401 and second.get("/grids").status() == 200

    kill()
    start([])
    expect first.get("/grids").status() == 401 and second.get("/grids").status() == 200
  })
}

test "changing a password takes the old one, and ends every earlier session" {
  with_server(() => {
    (leaked, fresh) = ("a long password", "a new long password")
    ann = as_user("ann").with_login(send_login("/join", "ann", leaked))
    path = enter(ann, valley)
    login = send_login("/login", "ann", leaked)
    (spare, bo) = (as_user("ann").with_login(login), sign_up("bo"))

    expect change_password(anonymous(), leaked, fresh).status() == 401
    expect change_password(ann, "not my password", fresh).status() == 403
    expect change_password(ann, leaked, "short").status() == 400
    expect ann.post("/password", `{"new_password": "a new long password"}`).status() == 400
    expect ann.get(path).status() == 200 and spare.get(path).status() == 200

    changed = change_password(ann, leaked, fresh)
    expect changed.status() == 200
    expect changed.body == login.body.replace(login.text_at("token"), changed.text_at("token"))
    for _ in 0..2 {
      expect as_user("ann").with_login(changed).get(path).status() == 200
      expect ann.get(path).status() == 401 and spare.get(path).status() == 401
      expect bo.get("/grids").status() == 200
      expect send_login("/login", "ann", leaked).status() == 401
      expect send_login("/login", "ann", fresh).status() == 200
      kill()
      start([])
    }
  })
}

test "a new password is refused just when signing up would refuse it" {
  with_server(() => {
    for (name, password, status) in [
      ("ann", "", 400),
      ("bo", "iloveyou", 400),
      ("annabelle", "annabelle", 400),
      ("Bernadette", " bernaDETTE ", 400),
      ("éléonore", "E\u{301}LÉONORE", 400),
      ("christabel", "christabel2", 200),
      ("di", "a long\u{0}password", 200),
    ] {
      expect send_login("/join", name, password).status() == status
      first = if status == 200 { password } else { "a long password" }
      if status == 400 { _ = send_login("/join", name, first) }

      member = as_user(name).with_login(send_login("/login", name, first))
      expect change_password(member, first, password).status() == status
      expect member.get("/grids").status() == if status == 200 { 401 } else { 200 }
      expect send_login("/login", name, first).status() == 200
    }
  })
}

test "of two changes at once just one is made, and a login that races them doesn't last" {
  with_server(() => {
    sessions = [sign_up("ann"), log_in("ann")]
    replies = simulate(only: [], () => tasks.map_index(3, i => {
      if i < 2 {
        change_password(sessions[i], "ann password", "new password {i}")
      } else {
        send_login("/login", "ann", "ann password")
      }
    }))

    expect replies[..2].count(reply => reply.status() == 200) == 1
    for i, reply in replies {
      if reply.status() != 200 { continue }
      expect as_user("ann").with_login(reply).get("/grids").status()
        == if i < 2 { 200 } else { 401 }
      expect i == 2 or send_login("/login", "ann", "new password {i}").status() == 200
    }
  })
}

test "whatever fails, a password is changed just when its sessions are ended" {
  with_server(() => {
    ann = sign_up("ann")
    reply = simulate(() => change_password(ann, "ann password", "a new long password"))
    is_changed = send_login("/login", "ann", "a new long password").status() == 200
    earlier_status = if is_changed { 401 } else { 200 }
    expect ann.get("/grids").status() == earlier_status
    expect send_login("/login", "ann", "ann password").status() == earlier_status
    expect is_changed or reply.end is not :status(200)
  })
}
