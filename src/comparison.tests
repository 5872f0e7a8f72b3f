// Compares whole labels with the plain version's, on generated designs.
import ./label { Rejection, render }
import ./pictures { picture_of }
import ./plain_label { PlainLabel, plain_label }
import ./samples {
  Grid, Sample, sample, sample_with_close_texts, sample_with_dividers, sample_with_least_sizes,
}

type Outcome = printed(PlainLabel) | rejected(Rejection)

fn Sample.outcome(self) -> Outcome {
  label = render(@design, @printer, @turn) catch e { return :rejected(e) }
  :printed(PlainLabel { picture: picture_of(label.bitmap), sizings: label.sizings })
}

fn Sample.plain_outcome(self) -> Outcome {
  :printed(plain_label(@design, @printer, @turn) catch e { return :rejected(e) })
}

test "a label has the plain version's dots, or is rejected for its reason" (seed: u64, grid: Grid) {
  expect sample(seed, grid).outcome() == sample(seed, grid).plain_outcome()
}

test "a label with dividers has the plain version's dots too" (seed: u64, grid: Grid) {
  chosen = sample_with_dividers(seed, grid)
  expect chosen.outcome() == chosen.plain_outcome()
}

test "texts that are close have the plain version's dots too" (seed: u64, grid: Grid) {
  chosen = sample_with_close_texts(seed, grid)
  expect chosen.outcome() == chosen.plain_outcome()
}

// Compares the samples of the first few seeds, and counts their outcomes by the names that
// `kind_of` gives, if any. The counts show that the samples reach every rule that they're made for.
fn compare_and_count(
  seeds: Int,
  sample_of: fn(u64) -> Sample,
  kind_of: fn(u64, Outcome) -> Text?,
) -> Map<Text, Int> {
  var counts = Map<Text, Int>()
  for seed in 0..seeds {
    chosen = sample_of(u64(seed))
    outcome = chosen.outcome()
    expect outcome == chosen.plain_outcome()
    if kind_of(u64(seed), outcome) is some(kind) { counts.increment(kind) }
  }

  counts
}

test "the plain version agrees on a fixed set of labels, which has every outcome" {
  set_time_limit(120s)
  grid = each(Grid.all)
  counts = compare_and_count(
    300,
    seed => sample(seed, grid),
    (seed, outcome) => {
      has_text = not sample(seed, grid).design.texts.is_empty()
      match outcome {
        :printed(label) if has_text and not label.sizings.is_empty() => "codes and text"
        :printed(_) => "simple"
        :rejected(:no_room_for_code(_, _, _)) => "no room for a code"
        :rejected(:no_room_for_text(_)) => "no room for a text"
        :rejected(:unreadable(_, _)) => "unreadable"
        :rejected(:would_blot(_)) => "a blot"
        :rejected(other) => "{other}"
      }
    },
  )

  expect counts.size == 6 and counts.all((_, count) => count >= 10)
}

test "least sizes reject what the plain version does, and change nothing else" {
  set_time_limit(120s)
  grid = each(Grid.all)
  counts = compare_and_count(
    200,
    seed => sample_with_least_sizes(seed, grid),
    (seed, outcome) => {
      kind = match outcome {
        :rejected(:code_too_small(_, _)) => "a small code"
        :rejected(:text_too_small(_, _)) => "a small text"
        :rejected(_) => "another reason"
        :printed(_) => "printed"
      }

      without = sample(seed, grid).outcome()
      expect if kind.contains("small") { without is :printed(_) } else { outcome == without }
      kind
    },
  )

  expect counts.size == 4 and counts.all((_, count) => count >= 10)
}

test "dividers reject what the plain version does, and otherwise just add dots" {
  set_time_limit(120s)
  grid = each(Grid.all)
  counts = compare_and_count(
    300,
    seed => sample_with_dividers(seed, grid),
    (seed, outcome) => {
      without = sample(seed, grid).outcome()
      match outcome {
        :rejected(:divider_on_code(_, _)) => "on a code"
        :rejected(:divider_on_text(_, _)) => "on a text"
        :rejected(_) => {
          expect outcome == without
          none
        }
        :printed(label) => {
          expect without is :printed(bare) and bare.sizings == label.sizings and bare != label
          if label.sizings.is_empty() { "printed" } else { "printed with codes" }
        }
      }
    },
  )

  expect counts.size == 4 and counts.all((_, count) => count >= 10)
}

test "close texts are rejected just where the plain version's letters meet" {
  set_time_limit(120s)
  grid = each(Grid.all)
  counts = compare_and_count(
    500,
    seed => sample_with_close_texts(seed, grid),
    (_, outcome) => {
      match outcome {
        :rejected(:text_on_text(_, _)) => "two texts"
        :rejected(:divider_on_text(_, _)) => "a divider"
        :rejected(_) => none
        :printed(_) => "printed"
      }
    },
  )

  expect counts.size == 3 and counts.all((_, count) => count >= 30)
}
