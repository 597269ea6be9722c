import ./helpers { day }

fn notice(team: Team, on: Int) -> Notice { Notice { team, sent: day(on) } }
fn release(on: Int) -> Replacement { Replacement { name: "v2", released: day(on) } }

fn complaint(source: Str) -> Text {
  _ = parse(source) catch e { return "{e}" }
  "accepted"
}

test "a clock needs both a notice and a replacement" {
  expect Events { notices: [notice("ads", 3)] }.clock_start("ads") is none
  expect Events { replacements: [release(3)] }.clock_start("ads") is none
}

test "each team's clock starts on the later of the two" {
  events = Events { notices: [notice("ads", 3), notice("maps", 9)], replacements: [release(5)] }
  expect events.clock_start("ads") == day(5)
  expect events.clock_start("maps") == day(9)
  expect events.clock_start("mail") is none
}

test "reminders and later releases don't restart a clock, in whatever order they're listed" {
  events = Events {
    notices: [notice("ads", 40), notice("ads", 3), notice("ads", 20)],
    replacements: [release(30), release(1)],
  }

  expect events.clock_start("ads") == day(3)
}

test "a replacement for one team starts no other team's clock" {
  events = Events {
    notices: [notice("ads", 0), notice("maps", 0)],
    replacements: [Replacement { ..release(5), team: "maps" }],
  }

  expect events.clock_start("maps") == day(5)
  expect events.clock_start("ads") is none
}

test "withdrawing a replacement stops the clock, and the next one starts it afresh" {
  var events = Events {
    notices: [notice("ads", 0)],
    replacements: [Replacement { ..release(5), withdrawn: day(20) }],
  }

  expect events.clock_start("ads") is none
  events.replacements.push(release(25))
  expect events.clock_start("ads") == day(25)
}

test "events are read from JSON, and an impossible or misspelled one is refused" {
  expect parse(`{"notices": [{"team": "ads", "sent": "2027-01-04"}]}`)
    == Events { notices: [notice("ads", 3)] }
  expect parse(`{"outages": [{"stage": "brownout", "held": "2027-01-04"}]}`)
    == Events { outages: [Outage { stage: "brownout", held: day(3) }] }
  expect complaint(`{"extentions": []}`).contains("extentions")
  expect complaint(`{"notices": [{"team": "ads", "sent": "2027-02-30"}]}`).contains("sent")

  extension = `{"team": "ads", "granted": "2027-01-02", "through": "2027-01-01"}`
  expect complaint(`{"extensions": [` + extension + "]}").contains("can't end before")
  objection = `{"team": "ads", "reason": "", "raised": "2027-01-02", "resolved": "2027-01-01"}`
  expect complaint(`{"objections": [` + objection + "]}").contains("can't be resolved before")
  replacement = `{"name": "v2", "released": "2027-01-02", "withdrawn": "2027-01-01"}`
  expect complaint(`{"replacements": [` + replacement + "]}").contains("can't be withdrawn before")
}

test "a withdrawal that's logged as a second entry doesn't leave the first one standing" {
  released = `{"name": "v2", "released": "2027-01-01"}`
  withdrawn = `{"name": "v2", "released": "2027-01-01", "withdrawn": "2027-01-05"}`
  expect complaint(`{"replacements": [` + "{released}, {withdrawn}]}").contains("listed twice")
}

// There are few of each, so that two entries are often for one release.
type Version = v2 | v3
type Consumer = ads | maps
type EarlyDay = Int where 0 <= it < 2
data Listing { version: Version, out: EarlyDay, only_for: Consumer?, withdrawn: EarlyDay? }

fn Listing.entry(self) -> Replacement {
  Replacement {
    name: @version.name,
    released: day(@out),
    team: @only_for?.name,
    withdrawn: @withdrawn.map(on => day(2 + on)),
  }
}

fn as_json(one: Replacement) -> Text {
  var object = json.object().put("name", one.name).put("released", "{one.released}")
  if one.team is some(team) { object = object.put("team", team) }
  if one.withdrawn is some(date) { object = object.put("withdrawn", "{date}") }
  object.finish()
}

test "replacements are accepted just if each team gets one account of each release" (
  listings: List<Listing>,
) {
  var accounts = Map<(Consumer, Version, Int), Set<Int>>()
  for one in listings {
    for who in Consumer.all.filter(who => one.only_for is none or one.only_for == who) {
      accounts.get_or_insert((who, one.version, one.out), Set()).add(one.withdrawn else -1)
    }
  }

  entries = listings.map(one => one.entry())
  source = `{"replacements": [` + entries.map(one => as_json(one)).join(", ") + "]}"
  if accounts.all((_, endings) => endings.size == 1) {
    expect parse(source).replacements == entries
  } else {
    expect complaint(source).contains("listed twice")
  }
}
