// Compares flows with a model that keeps a cell for each source and day, and shares no code with
// them.
import stockflow { Amount, Flow }
import /src/helpers { People, days }

// A cell counts in sixtieths, so that a figure of any Length divides exactly.
const shares_per_unit = 60

type Source = a | b | c
type Start = Int where 0 <= it <= 7
type Length = Int where 1 <= it <= 6

data Days { start: Start, length: Length }

fn Days.end(self) -> Int { @start + @length }

// `reported` is the span of the figure that the cell came from. A zero that filled a gap has none.
data Cell { source: Source, day: Int, share: Int, reported: Days?, is_guess: Bool }
data Model { start: Int, end: Int, sources: List<Source>, cells: List<Cell> }

fn Model.new(source: Source, reported: Days, amount: Int, is_guess: Bool) -> Model {
  share = amount * shares_per_unit / reported.length
  cells = List.filled_by(reported.length, offset => {
    Cell { source, day: reported.start + offset, share, reported, is_guess }
  })

  Model { start: reported.start, end: reported.end(), sources: [source], cells }
}

fn Model.has(self, source: Source, day: Int) -> Bool {
  @cells.any(cell => cell.source == source and cell.day == day)
}

fn Model.plus(self, other: Model) -> Model? {
  if other.cells.any(cell => @has(cell.source, cell.day)) { return none }
  Model {
    start: min(@start, other.start),
    end: max(@end, other.end),
    sources: Source.all.filter(source => @sources.has(source) or other.sources.has(source)),
    cells: @cells + other.cells,
  }
}

fn Model.during(self, kept: Days) -> Model {
  cells = @cells.filter(cell => kept.start <= cell.day < kept.end()).map(cell => {
    is_cut = cell.reported is some(whole) and (whole.start < kept.start or kept.end() < whole.end())
    Cell { ..cell, is_guess: cell.is_guess or is_cut }
  })

  Model { start: kept.start, end: kept.end(), sources: @sources, cells }
}

fn Model.missing(self) -> List<Cell> {
  var cells = List<Cell>()
  for source in @sources {
    for day in @start..@end {
      if not @has(source, day) {
        cells.push(Cell { source, day, share: 0, reported: none, is_guess: false })
      }
    }
  }

  cells
}

fn expect_alike(flow: Flow<People>, model: Model) {
  expect flow.span == days(model.start, model.end)
  expect flow.sources == model.sources.map(source => "{source}")
  expect flow.known_amount().scaled(shares_per_unit, 1)
    == Amount(model.cells.sum(cell => cell.share))
  expect flow.is_estimated() == model.cells.any(cell => cell.is_guess)
  expect (flow.amount() succeeds) == model.missing().is_empty()

  missing_days = flow.gaps().flat_map(gap => {
    first = (gap.span.start - Moment.epoch()) / 24h
    List.filled_by(gap.span.length() / 24h, offset => "{gap.source} {first + offset}")
  })

  expect missing_days == model.missing().map(cell => "{cell.source} {cell.day}")
}

type Action =
  | add(Source, Days, i8)
  | add_guess(Source, Days, i8)
  | keep(Days)
  | rejoin(Days, Days)
  | split(List<Days>)
  | fill(Source)
  | negate

data Pair { flow: Flow<People>, model: Model }

fn Pair.new(source: Source, when: Days, amount: Int, is_guess: Bool) -> Pair {
  Pair {
    flow: Flow(Amount(amount), days(when.start, when.end()), source.name, is_guess),
    model: Model(source, when, amount, is_guess),
  }
}

fn Pair.during(self, when: Days) -> Pair {
  Pair { flow: @flow.during(days(when.start, when.end())), model: @model.during(when) }
}

// If both refuse the sum, the pair stays as it was.
fn Pair.plus(self, other: Pair) -> Pair {
  model = @model.plus(other.model) else {
    expect @flow.plus(other.flow) fails :counted_twice(_, _)
    return self
  }

  Pair { flow: @flow.plus(other.flow), model }
}

fn Pair.after(self, action: Action) -> Pair {
  match action {
    :add(source, when, amount) => @plus(Pair(source, when, amount, is_guess: false))
    :add_guess(source, when, amount) => @plus(Pair(source, when, amount, is_guess: true))
    :keep(when) => @during(when)
    :rejoin(first, second) => @during(first).plus(@during(second))
    :split(whens) => {
      pieces = @flow.split(whens.map(when => days(when.start, when.end())))
      expect pieces.size == whens.size
      for at, when in whens { expect_alike(pieces[at], @model.during(when)) }
      self
    }
    :fill(source) => {
      cells = @model.cells + @model.missing().filter(cell => cell.source == source)
      Pair { flow: @flow.with_zeros_for([source.name]), model: Model { ..@model, cells } }
    }
    :negate => {
      cells = @model.cells.map(cell => Cell { ..cell, share: -cell.share })
      Pair { flow: @flow.negated(), model: Model { ..@model, cells } }
    }
  }
}

test "flows agree with the model after any actions" (first: Days, actions: List<Action>) {
  var pair = Pair(:a, first, 7, is_guess: false)
  for action in actions {
    pair = pair.after(action)
    expect_alike(pair.flow, pair.model)
  }
}
