// Whose data the page is working with, and the notice for when the example's could mislead.

pub table Part | noun: Str | remedy: Str {
  radio        | "radio"   | "Save yours in Radio and antenna."
  horizon      | "horizon" | "Press Sketch your horizon."
}

pub type Origin = own | example

pub data Origins { passes: Origin, radio: Origin, horizon: Origin }

pub data Warning { key part: Part, text: Text }

pub fn Origins.notice(self) -> List<Warning> {
  // With her own table, the example's radio or horizon is never used without saying so.
  claim if @passes == :own and @radio != :own { mentions(result, "radio") }
  claim if @passes == :own and @horizon != :own { mentions(result, "horizon") }

  // Nothing of her own is called the example's, and there's no notice for just trying the example.
  claim every warning in result { @passes == :own and @of(warning.part) != :own }

  var warnings = List<Warning>()
  for part in Part.all {
    if @passes == :own and @of(part) == :example {
      warnings.push(Warning { part, text: "The {part.noun} is still the example's. {part.remedy}" })
    }
  }

  warnings
}

spec fn mentions(warnings: [Warning], noun: Str) -> Bool {
  any warning in warnings { warning.text.starts_with("The {noun} is still the example's.") }
}

fn Origins.of(self, part: Part) -> Origin {
  match part {
    :radio => @radio
    :horizon => @horizon
  }
}
