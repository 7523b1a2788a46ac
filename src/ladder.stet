// Temperatures that are listed one by one, by the researcher or by a fit.

pub type Thousandths = Decimal(3)

// The upper limits are far beyond any practical run, and keep products within 64 bits.
pub type Temperature = Thousandths where 0 < it <= 1_000_000
pub type CopyCount = Int where 2 <= it <= 1_000_000

// Written `1.8,2.269,3`.
pub type Ladder { pub readonly temperatures: List<Temperature> }
  claim 2 <= @temperatures.size <= 1_000_000
  claim every rung in 1..@temperatures.size { @temperatures[rung - 1] < @temperatures[rung] }

pub fn Ladder.of(take temperatures: List<Temperature>) -> Ladder? {
  if CopyCount.of(temperatures.size) is none { return none }
  for rung in 1..temperatures.size {
    if temperatures[rung] <= temperatures[rung - 1] { return none }
  }

  Ladder { temperatures }
}

pub fn Ladder.between(coldest: Temperature, hottest: Temperature) -> Ladder {
  proved require coldest < hottest

  Ladder { temperatures: [coldest, hottest] }
}

// Puts a temperature in its place, unless it's there already.
pub fn Ladder.add(edit self, temperature: Temperature) {
  proved require @temperatures.size < 1_000_000

  claim every each: Temperature {
    @temperatures.has(each) == (each == temperature or (old @temperatures).has(each))
  }

  claim (old @temperatures).size <= @temperatures.size <= (old @temperatures).size + 1

  place = @temperatures.partition_point(each => each < temperature)
  if @temperatures.get(place) != temperature { @temperatures.insert(place, temperature) }
}

// Between a rung and the one above, rounded down to a thousandth.
pub fn Ladder.midway(self, rung: Size) -> Temperature {
  Temperature(Thousandths.units((@temperatures[rung].units + @temperatures[rung + 1].units) / 2))
}

pub Ladder is Shown {
  fn text(self) -> Text { @temperatures.map(temperature => "{temperature}").join(",") }
}

pub Ladder is FromText {
  misfit = "must be like 1.8,2.269,3: two or more, strictly rising, each as --coldest allows"

  fn read(text: Str) -> Ladder? {
    var temperatures = List<Temperature>()
    for written in text.split(',') {
      temperatures.push(try Temperature.of(try Thousandths.read(written)))
    }

    Ladder.of(temperatures)
  }
}
