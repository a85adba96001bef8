import server/scenarios { checkpoint, move_clock }
import ../share/versions { app }
import ./fixtures { team_with_releases }
import ./main { play }
import ./releases { Details, day, needing }

with scenarios

fn set_clock(to: Str) {
  moment = time.parse(to) else panic("not a time")
  move_clock(Duration.from_ms(moment.ms() - checkpoint().at))
}

test "tomorrow's release can't be listed, however late it is" {
  play(() => {
    team = team_with_releases()
    set_clock("2027-03-01T22:30:00Z")
    details = Details { ..needing("9"), released_on: day("2027-03-02") }
    expect team.developer.send(Server.releases.add(:android, app("7.0"), details)) fails e
      and e.message == "That date hasn't come yet."
  })
}
