// Times are few, so that they often tie. An alarm's number is some way ahead of the test's `next`.
data Drawn { time: u8, ahead: u8 }
type Edit = add(List<Drawn?>) | set(u8, Drawn?) | swap_remove(u8) | shrink_to_fit

fn alarm_of(drawn: Drawn?, next: u8) -> Alarm? {
  drawn.map(alarm => Alarm { time: alarm.time % 4, number: next +% alarm.ahead % 127 })
}

test "an agenda agrees with a plain list" (next: u8, edits: List<Edit>) {
  var agenda = Agenda.new(Counter.of_bits(8)), plain = List<Alarm?>()
  for change in edits {
    match change {
      :add(alarms) => for drawn in alarms {
        agenda.set(plain.size, alarm_of(drawn, next))
        plain.push(alarm_of(drawn, next))
      }
      :set(at, drawn) => if not plain.is_empty() {
        agenda.set(Int(at) % plain.size, alarm_of(drawn, next))
        plain[Int(at) % plain.size] = alarm_of(drawn, next)
      }
      :swap_remove(at) => if not plain.is_empty() {
        agenda.swap_remove(Int(at) % plain.size)
        _ = plain.swap_remove(Int(at) % plain.size)
      }
      :shrink_to_fit => agenda.shrink_to_fit()
    }

    alarms = plain.filter_map(alarm => alarm)
    expect agenda.alarms == plain
    expect agenda.first() == alarms.min_by(alarm => (alarm.time, u8(alarm.number) -% next))
    for now in u64(0)..4 {
      rung = alarms.filter(alarm => alarm.time <= now).map(alarm => alarm.number)
      expect agenda.rung_by(now).sorted() == rung.sorted()
    }
  }
}

test "a tie goes to the number before the wrap" {
  var agenda = Agenda.new(Counter.of_bits(64))
  for at, number in [0, u64.max_value(), 1] { agenda.set(at, Alarm { time: 5, number }) }
  expect agenda.first() == Alarm { time: 5, number: u64.max_value() }
  agenda.swap_remove(1)
  expect agenda.first() == Alarm { time: 5, number: 0 }
}
