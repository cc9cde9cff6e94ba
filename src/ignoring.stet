// Reads the values of `--ignore`, and marks the samples that they hold.
import ./samples { Number, Quantity, Row, Sensor, Side, is_as_read, number_text, parse_number }

// One value of the option. Both times are included, and none leaves that end open.
pub data Request { text: Text, quantity: Quantity, side: Side, from: Number?, to: Number? }

// Each text is a value as the user gave it.
pub type Problem =
  | bad_value(Text)
  | no_samples(Text)
  | both_twins(earlier: Text, later: Text, time: Number)

pub fn Problem.message(self) -> Text {
  match self {
    :bad_value(text) =>
      "--ignore \"{text}\": expected SENSOR or SENSOR:FROM:TO, with times in seconds, and one of "
        + "temperature_1, temperature_2, salinity_1 and salinity_2"
    :no_samples(text) => "--ignore \"{text}\": those times hold no sample"
    :both_twins(earlier, later, time) =>
      "--ignore \"{earlier}\" and \"{later}\" ignore both twins at {number_text(time)} s"
  }
}

fn parse_end(time: Str, value: Str) -> Number? {
  if time.is_empty() { return none }
  parse_number(time) else fail Problem.bad_value(value)
}

pub fn parse(text: Str) -> Request {
  (name, from, to) = match text.split(':').list() {
    [name] => (name, "", "")
    [name, from, to] => (name, from, to)
    else => fail Problem.bad_value(text)
  }

  for quantity in Quantity.all {
    side = Side.all.first_where(side => quantity.sensor(side).name == name) else continue
    return Request { text, quantity, side, from: parse_end(from, text), to: parse_end(to, text) }
  }

  fail Problem.bad_value(text)
}

// The sensors whose columns may be absent.
pub fn throughout(requests: [Request]) -> List<Sensor> {
  requests
    .filter(request => request.from is none and request.to is none)
    .map(request => request.quantity.sensor(request.side))
}

fn Request.has_begun(self, time: Number) -> Bool { @from is not some(from) or from <= time }
fn Request.has_ended(self, time: Number) -> Bool { @to is some(to) and to < time }

// Finds the earlier request that this one clashes with, so that the user sees both.
fn clash(request: Request, requests: [Request], time: Number) -> Problem {
  earlier = requests.first_where(other => {
    other.quantity == request.quantity
      and other.side != request.side
      and other.has_begun(time)
      and not other.has_ended(time)
  }) else panic("only a request makes a sensor ignored")

  :both_twins(earlier.text, request.text, time)
}

spec fn Request.holds(self, time: Number) -> Bool { (@from else time) <= time <= (@to else time) }

spec fn is_asked(requests: [Request], quantity: Quantity, side: Side, time: Number) -> Bool {
  any request in requests {
    request.quantity == quantity and request.side == side and request.holds(time)
  }
}

// The rows are the same, but that each sensor is ignored just where a request asks for that.
spec fn is_applied(requests: [Request], before: [Row], after: [Row]) -> Bool {
  after.size == before.size
    and (every at, row in after { row == Row { ..before[at], ignored: row.ignored } })
    and every row in after, quantity: Quantity, side: Side {
      (row.ignored.side(quantity) == side) == is_asked(requests, quantity, side, row.time)
    }
}

spec fn can_apply(requests: [Request], rows: [Row]) -> Bool {
  (every request in requests {
    any row in rows { request.holds(row.time) }
  })
    and every row in rows, quantity: Quantity {
      not (is_asked(requests, quantity, :first, row.time)
        and is_asked(requests, quantity, :second, row.time))
    }
}

pub fn apply(take rows: List<Row>, requests: [Request]) -> List<Row> {
  proved require is_as_read(rows)

  claim if succeeds { is_applied(requests, old rows, result) }
  claim succeeds == can_apply(requests, old rows)

  for count, request in requests {
    invariant is_applied(requests[..count], old rows, rows)

    first = rows.partition_point(row => not request.has_begun(row.time))
    end = rows.partition_point(row => not request.has_ended(row.time))
    if first >= end { fail Problem.no_samples(request.text) }

    spec before = rows
    for at in first..end {
      invariant every place in 0..rows.size, quantity: Quantity, side: Side {
        (rows[place].ignored.side(quantity) == side)
          == (before[place].ignored.side(quantity) == side
            or (first <= place < at and quantity == request.quantity and side == request.side))
      }

      if rows[at].ignored.side(request.quantity) == request.side.other() {
        fail clash(request, requests, rows[at].time)
      }

      match request.quantity {
        :temperature => rows[at].ignored.temperature = request.side
        :salinity => rows[at].ignored.salinity = request.side
      }
    }
  }

  rows
}
