import calls { Edit, Seen }
import server/access_test { Customer }
import server/scenarios { Reply, TestClient, anonymous, checkpoint }
import server/two_worlds
import ../share/platforms { Platform }
import ../share/versions { app }
import ./account { mailed_code, signed_in }
import ./fixtures { day, line, needing, team_with_no_releases }
import ./main { play }
import ./people { invited }
import ./plan
import ./proposals
import ./releases
import ./approvals
import ./counts
import ./limits
import ./raises
import ./reset

// This finds each export by itself, and fails if a role can use one that isn't its work. The whole
// team works on one plan, so those routes are listed as shared.
test "each route keeps users apart" with scenarios {
  set_time_limit(5m)
  first_platform = each(Platform.all)  // It tries most of its writes where the first users work.
  access_test.run(play, name => set_up_users(name, first_platform), [
    :shared("/_calls/account/join"),
    :shared("/_calls/reset/*"),
    :shared("/_calls/releases/* /_calls/counts/* /_calls/history/* /_calls/team_history/*"),
    :shared("/_calls/limits/* /_calls/approvals/* /_calls/plan/* /_calls/proposals/*"),
    :shared("/_calls/raises/*"),
  ])
}

// The test above lets a `:shared` route send anything. This one plays a scene twice, changing only
// a secret, and fails if any route then sends an outsider something different.
test "only an admin can tell what a member's email address is" with scenarios {
  set_time_limit(5m)
  two_worlds.run(play, worlds => {
    (admin, (bo, _)) = (signed_in("admin"), invited("bo"))
    _ = worlds.secretly_either(
      owner: admin,
      outsiders: [bo, anonymous()],
      () => admin.post_call(Server.people.invite("Ann", "ann@example.com", :viewer)),
      () => admin.post_call(Server.people.invite("Ann", "amy@example.com", :viewer)),
    )

    // two_worlds can't make up an approval by itself.
    basis = bo.send(Server.plan.explore(:android, none)).plan.basis
    for outsider in [bo, anonymous()] {
      _ = outsider.post_call(Server.approvals.approve(:android, app("1.0"), Seen.of(basis)))
      _ = outsider.post_call(
        Server.raises.schedule(:android, app("1.0"), day("2027-09-01"), Seen.of(basis))
      )
      _ = outsider.post_call(Server.raises.put_off_all(:android, 1, Seen.of(basis)))
    }
  })
}

// Ann, with this address, takes each role in turn, and leaves her name on every kind of row.
fn work_as(admin: TestClient, address: Str) -> Reply {
  since = checkpoint()
  admin.send(Server.people.invite("Ann", "{address}@example.com", :developer))
  anonymous().send(Server.reset.set_password(mailed_code(address, since), "a-password"))
  id = copy admin.send(Server.people.list()).first_where(it => it.name == "Ann")?.id else ""
  ann = signed_in(address)
  for version in ["1.0", "1.2", "1.5", "2.0"] {
    ann.send(Server.releases.add(:ios, app(version), needing("8")))
  }

  ann.send(Server.proposals.propose(:ios, app("2.0"), "Fixes"))
  admin.send(Server.people.set_role(id, :analyst))
  _ = ann.send(Server.counts.add(:ios, day("2027-02-01"), [line("1.0", "8", 5)]))
  admin.send(Server.people.set_role(id, :manager))
  _ = ann.send(Server.limits.set(:ios, Edit.of(none, some(100))))
  basis = ann.send(Server.plan.explore(:ios, none)).plan.basis
  ann.send(Server.approvals.approve(:ios, app("1.0"), Seen.of(basis)))
  for (version, date) in [("1.2", "2027-07-31"), ("1.5", "2027-08-31")] {
    approved = ann.send(Server.plan.explore(:ios, none)).plan.basis
    ann.send(Server.raises.schedule(:ios, app(version), day(date), Seen.of(approved)))
  }

  scheduled = ann.send(Server.plan.explore(:ios, none)).plan.basis
  ann.post_call(Server.raises.put_off_all(:ios, 1, Seen.of(scheduled)))
}

// The outsiders are given every word in the scene, so they could sign in with Ann's own password.
// That route is left to the test above.
test "nothing that a member has done gives their email address away" with scenarios {
  set_time_limit(5m)
  two_worlds.run(
    play,
    worlds => {
      admin = signed_in("admin")
      team = team_with_no_releases().on(:ios)
      _ = worlds.secretly_either(
        owner: admin,
        outsiders: [team.developer, team.analyst, team.manager, anonymous()],
        () => work_as(admin, "ann"),
        () => work_as(admin, "amy"),
      )

      // These meet Ann's rows, and two_worlds might not make them up.
      seen = team.plan()
      expect seen.minimum?.approved_by == "Ann"
      expect team.propose("2.0") fails e and e.message.contains("has already proposed")
      expect team.count("2027-02-01", [line("1.0", "8", 1)]) fails _
      expect team.approve("1.0") fails _
      for outsider in [team.developer, team.analyst, team.manager, anonymous()] {
        _ = outsider.post_call(Server.counts.correct(:ios, 1, day("2027-02-01"), [
          line("1.0", "8", 1),
        ]))
        _ = outsider.post_call(team.scheduling("2.0", "2027-09-01"))
        _ = outsider.post_call(team.calling_off("1.2", "2027-08-01"))
        _ = outsider.post_call(Server.proposals.withdraw(:ios, seen.proposals[0].id))
        _ = outsider.post_call(Server.proposals.decline(:ios, seen.proposals[0].id, "No"))
      }
    },
    except: ["POST /_calls/account/sign_in"],
  )
}

// Each role is refused everything but what follows `except`, so that a route that's added later is
// refused too, until it's listed here.
const open_to_all = """
  /_calls/* except /_calls/account/* /_calls/reset/* /_calls/session /_calls/sign_out
  /_calls/releases/list /_calls/history/page /_calls/counts/list /_calls/counts/one /_calls/plan/*
  /_calls/team_history/page /_calls/dates/today
  """

const developers_work = "/_calls/releases/* /_calls/proposals/propose /_calls/proposals/withdraw"
const analysts_work = "/_calls/counts/*"

const managers_work =
  "/_calls/limits/* /_calls/approvals/* /_calls/raises/* /_calls/proposals/decline"

// This is called twice, on one server. If the test can't make an export work, it prints a line to
// add here.
fn set_up_users(name: Str, first_platform: Platform) -> Customer {
  (viewer, signed_out, admin) = (invited(name).0, invited("old-{name}").0, signed_in("admin"))
  expect signed_out.post("/_calls/sign_out", "").status() == 204
  (developer, _) = invited("developer-{name}", :developer)
  (analyst, _) = invited("analyst-{name}", :analyst)
  (manager, _) = invited("manager-{name}", :manager)
  (leaver, leaver_id) = invited("left-{name}", :manager)
  platform = if (name == access_test.names[0]) == (first_platform is :android) {
    Platform.android
  } else {
    :ios
  }

  for version in ["1.0", "2.0", "3.0", "4.0", "5.0"] {
    developer.send(Server.releases.add(platform, app(version), needing("8")))
  }

  _ = developer.send(
    Server.releases.change(platform, app("4.0"), Edit.of(needing("8"), needing("9")))
  )
  newest = copy developer.send(Server.releases.list(platform))[0]
  developer.send(Server.releases.remove(platform, Seen.of(newest)))
  _ = analyst.send(Server.counts.add(platform, day("2027-02-01"), [line("1.0", "8", 5)]))
  _ = analyst.send(Server.counts.correct(platform, 1, day("2027-02-01"), [line("1.0", "8", 6)]))
  _ = manager.send(Server.limits.set(platform, Edit.of(none, some(100))))
  for version in ["2.0", "4.0"] {
    developer.send(Server.proposals.propose(platform, app(version), "{name} says so"))
  }

  open = copy manager.send(Server.plan.explore(platform, none)).plan.proposals
  developer.send(Server.proposals.withdraw(platform, open[0].id))
  manager.send(Server.proposals.decline(platform, open[1].id, "{name} says no"))
  developer.send(Server.proposals.propose(platform, app("3.0"), "{name} says so"))
  basis = manager.send(Server.plan.explore(platform, none)).plan.basis
  manager.send(Server.approvals.approve(platform, app("2.0"), Seen.of(basis)))
  approved = manager.send(Server.plan.explore(platform, none)).plan.basis
  manager.send(Server.raises.schedule(platform, app("4.0"), day("2027-09-01"), Seen.of(approved)))
  scheduled = manager.send(Server.plan.explore(platform, none)).plan.basis
  manager.send(Server.raises.put_off_all(platform, 1, Seen.of(scheduled)))
  manager.send(Server.raises.call_off(platform, app("4.0"), day("2027-09-02"), "{name} says no"))
  analyst.send(Server.counts.withdraw(platform, 2))

  Customer {
    people: [copy manager, copy developer, copy analyst, copy viewer],
    staff: [copy admin],
    staff_only: ["/_calls/people/*"],
    refused: [
      (signed_out, "/_calls/account/me"),
      (viewer, open_to_all),
      (developer, "{open_to_all} {developers_work}"),
      (analyst, "{open_to_all} {analysts_work}"),
      (manager, "{open_to_all} {managers_work}"),
      (copy admin, "{open_to_all} /_calls/people/*"),
    ],
    leavers: [(leaver, admin.new_call(Server.people.set_disabled(leaver_id, true)))],
  }
}
