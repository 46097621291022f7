// Whose data the page is working with, and the notice for when the example's could mislead.

pub table Part | noun: Str      | remedy: Str {
  passes       | "table"        | "Press Paste."
  radio        | "radio"        | "Save yours in Radio and antenna."
  horizon      | "horizon"      | "Press Sketch your horizon."
  jobs         | "list of jobs" | "Edit the list."
}

// A stand-in is the example's too, but has taken the place of something that couldn't be read.
pub type Origin = own | example | stand_in

// `was_unreadable` stays true once the page has saved a stand-in over what it couldn't read.
pub fn Origin.of(is_own: Bool, was_unreadable: Bool) -> Origin {
  if is_own { :own } else if was_unreadable { :stand_in } else { :example }
}

pub data Origins { passes: Origin, radio: Origin, horizon: Origin, jobs: Origin }

pub data Warning { key part: Part, text: Text }

pub fn Origins.notice(self) -> List<Warning> {
  // With her own table, the example's radio or horizon is never used without saying so.
  claim if @passes == :own and @radio != :own { says_made_up(result, "radio") }
  claim if @passes == :own and @horizon != :own { says_made_up(result, "horizon") }

  // Nothing that she saved gives way to the example unannounced.
  claim if @passes == :stand_in { says_lost(result, "table") }
  claim if @radio == :stand_in { says_lost(result, "radio") }
  claim if @horizon == :stand_in { says_lost(result, "horizon") }
  claim if @jobs == :stand_in { says_lost(result, "list of jobs") }

  // Nothing of her own is named, and there's no notice for just trying the example.
  claim every warning in result {
    @of(warning.part) == :stand_in or (@passes == :own and @of(warning.part) == :example)
  }

  var warnings = List<Warning>()
  for part in Part.all {
    trouble = match @of(part) {
      :stand_in => "Your saved {part.noun} couldn't be read, so the example stands in."
      :example if @passes == :own and part != :jobs => "The {part.noun} is still the example's."
      else => continue
    }

    warnings.push(Warning { part, text: "{trouble} {part.remedy}" })
  }

  warnings
}

spec fn says_lost(warnings: [Warning], noun: Str) -> Bool {
  any it in warnings {
    it.text.starts_with("Your saved {noun} couldn't be read, so the example")
  }
}

spec fn says_made_up(warnings: [Warning], noun: Str) -> Bool {
  says_lost(warnings, noun)
    or any it in warnings { it.text.starts_with("The {noun} is still the example's.") }
}

fn Origins.of(self, part: Part) -> Origin {
  match part {
    :passes => @passes
    :radio => @radio
    :horizon => @horizon
    :jobs => @jobs
  }
}
