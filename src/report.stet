// Puts a survey into words.
import printf
import time
import unicode
import ./byte_order
import ./calendar
import ./change { Pattern }
import ./customers { Customers }
import ./departure { Departure }
import ./fewest
import ./forecast { Forecast, Lasting }
import ./gaps { Gap }
import ./history { Comparison }
import ./inventory { File }
import ./margin { Headroom, Margin }
import ./style { Style }
import ./survey { Survey }
import ./trend { Trend }
import ./uptake { Uptake }

// `outlook` follows the summary. It has the answer to --without and the forecast, if there are any.
pub fn of_survey(survey: Survey, margin: Margin, outlook: Str, style: Style) -> Text {
  summary(survey, margin, style)
    + outlook
    + who_could_fill(survey, style)
    + largest_promises(survey, style)
    + caveats(survey, style)
}

fn summary(survey: Survey, margin: Margin, style: Style) -> Text {
  is_estimate = survey.is_estimate()
  files = survey.inventory.files
  with_holes = files.count((_, file) => file.promised > 0)
  unicode.format_table(
    [
      summary_row("Files with holes", "{with_holes} of {files.size}", is_estimate),
      summary_row("Disk size", style.size(survey.disk.size)),
      summary_row("Free now", style.size(survey.disk.available)),
      summary_row(
        "Still promised",
        style.size(survey.inventory.promised, is_estimate),
        is_estimate,
      ),
      summary_row("Margin", style.size(margin.bytes_on(survey.disk))),
      headroom_row(survey.headroom(margin), is_estimate, style),
    ],
    [:left, :right],
  )
}

// These round to the safe side, since someone will act on the figure as it's printed.
fn headroom_row(headroom: Headroom, is_estimate: Bool, style: Style) -> List<Text> {
  match headroom {
    :can_sell(more) =>
      summary_row("Can still sell", style.size(more, is_estimate, :floor), is_estimate)
    :oversold_by(excess) =>
      summary_row("Oversold by", style.size(excess, is_estimate, :ceiling), is_estimate)
  }
}

fn summary_row(label: Str, figure: Str, is_estimate: Bool = false) -> List<Text> {
  if is_estimate { [label, figure, "(estimate)"] } else { [label, figure] }
}

fn estimate_mark(is_estimate: Bool) -> Str {
  if is_estimate { " (estimate)" } else { "" }
}

fn customers_in(survey: Survey) -> Customers {
  Customers(survey.inventory, survey.gaps.map(gap => gap.customer()))
}

fn who_could_fill(survey: Survey, style: Style, effort: Int = fewest.default_effort) -> Text {
  if survey.disk.available == 0 { return "\nThe disk is already full.\n" }

  mark = estimate_mark(survey.is_estimate())
  everyone = customers_in(survey)
  found = fewest.to_fill(everyone, survey.disk.available, effort)
    else return "\nAll the customers together couldn't fill the disk{mark}.\n"

  size = found.group.size
  count = if found.at_least < size { "between {found.at_least} and these {size}" } else { "{size}" }
  together = style.size(everyone.could_claim(found.group), survey.is_estimate())
  style.section(
    "Fewest customers who could fill the disk: {count}, promised {together}{mark}",
    [("PROMISED", :right), ("CUSTOMER", :left)],
    found.group,
    position => {
      customer = everyone.all[position]
      [style.size(everyone.could_claim([position]), customer.is_estimate), customer.name]
    },
  )
}

fn largest_promises(survey: Survey, style: Style) -> Text {
  style.section(
    "Files",
    [
      ("PROMISED", :right),
      ("LENGTH", :right),
      ("DATA", :right),
      ("HOLES", :right),
      ("FILE", :left),
    ],
    largest_first(survey, file => file.promised > 0),
    file => [
      style.size(file.promised, file.is_estimate()),
      style.size(file.measure.length()),
      style.size(file.measure.data_bytes(), file.is_estimate()),
      style.size(file.measure.hole_bytes(), file.is_estimate()),
      file.label(),
    ],
  )
}

fn caveats(survey: Survey, style: Style) -> Text {
  estimates = style.section(
    "Estimates, marked ~",
    [("FILE", :left), ("WHY", :left)],
    largest_first(survey, file => file.is_estimate()),
    file => [
      file.label(),
      (file.measure.doubt() else panic("an estimate has a doubt")).explanation,
    ],
  )

  elsewhere = style.section(
    "On other disks, and left out",
    [("NAME", :left)],
    survey.on_other_disks,
    name => [name],
  )
  estimates + places_missed(survey.gaps, style) + elsewhere
}

// Lists each blind spot, and then each customer whose folders changed.
fn places_missed(found: [Gap], style: Style) -> Text {
  var blind_spots = List<(Str, Str)>(), changed = Set<Text>()
  for gap in found {
    match gap.cause {
      :blind_spot(reason) => blind_spots.push((gap.path, reason))
      :abandoned | :changed =>
        _ = changed.add(if gap.path.is_empty() { "." } else { gap.customer() })
    }
  }

  not_surveyed = style.section(
    "Not surveyed, so more may be promised",
    [("NAME", :left), ("WHY", :left)],
    blind_spots,
    ((path, reason)) => [path, reason],
  )

  not_surveyed
    + style.section(
      "Changed during the survey, so a file may have been missed",
      [("CUSTOMER", :left)],
      byte_order.sorted(changed),
      name => [name],
    )
}

fn largest_first(survey: Survey, is_wanted: fn(File) -> Bool) -> List<read File> {
  var files = List<read File>()
  for _, file in survey.inventory.files {
    if is_wanted(file) { files.push(file) }
  }

  files.sort_by(file => -file.promised)
  files
}

pub fn of_departure(leaving: Set<Text>, survey: Survey, margin: Margin, style: Style) -> Text {
  if leaving.is_empty() { return "" }

  names = byte_order.sorted(leaving)
  departure = Departure(leaving, survey)
  last_line = match departure.headroom(survey, margin) {
    :can_sell(more) => figure_line("Could then sell", more, survey.is_estimate(), style, :floor)
    :oversold_by(excess) =>
      figure_line("Still oversold by", excess, survey.is_estimate(), style, :ceiling)
  }

  "\nWithout {printf.replace_control_chars(names.join(", "))}\n"
    + figure_line("Data handed back", departure.handed_back, departure.is_estimate, style)
    + figure_line("No longer promised", departure.no_longer_promised, departure.is_estimate, style)
    + last_line
}

fn figure_line(
  label: Str,
  bytes: i128,
  is_estimate: Bool,
  style: Style,
  rounding: Round = :half_even,
) -> Text {
  "{label}: {style.size(bytes, is_estimate, rounding)}{estimate_mark(is_estimate)}\n"
}

pub fn of_forecast(found: Forecast?, survey: Survey, style: Style) -> Text {
  forecast = found else return "\nNo forecast yet.\n"
  "\nMargin lasts: {how_long(forecast.margin, forecast)}\n"
    + "Disk lasts: {how_long(forecast.disk, forecast)}\n"
    + "Files with no rate yet: {forecast.without_rate}\n"
    + who_is_growing(forecast.uptakes, survey, style)
}

fn how_long(lasting: Lasting, forecast: Forecast) -> Text {
  words: Text = match lasting {
    :already_gone => "already gone"
    :over_ten_years => "over 10 years"
    :days(days) => {
      count = "{if forecast.is_estimate { "~" } else { "" }}{days}"
      "{count} {if days == 1 { "day" } else { "days" }}, to {calendar.date_after(forecast.made, days)}"
    }
  }

  words + estimate_mark(forecast.is_estimate)
}

fn who_is_growing(uptakes: Map<Text, Uptake>, survey: Survey, style: Style) -> Text {
  everyone = customers_in(survey)
  var growing = List<(Int, Uptake)>()
  for position, customer in everyone.all {
    if uptakes.get(customer.name) is some(uptake) and uptake.in_30_days > 0 {
      growing.push((position, uptake))
    }
  }

  growing.sort_by(((position, uptake)) => {
    (-uptake.in_30_days, byte_order.key(everyone.all[position].name))
  })

  style.section(
    "Customers who are growing",
    [("1 DAY", :right), ("30 DAYS", :right), ("PROMISED", :right), ("CUSTOMER", :left)],
    growing,
    ((position, uptake)) => {
      customer = everyone.all[position]
      is_estimate = customer.is_estimate or uptake.has_estimated_base
      [
        style.size(uptake.in_a_day, is_estimate),
        style.size(uptake.in_30_days, is_estimate),
        style.size(everyone.could_claim([position]), customer.is_estimate),
        customer.name,
      ]
    },
  )
}

pub const first_run = "\nThis is the first run, so there's nothing to compare with yet.\n"

pub fn of_comparison(comparison: Comparison, style: Style) -> Text {
  second = Moment.from_seconds(comparison.step.from.seconds())
  since = "{time.date(second)} {time.time_of_day(second)} UTC"
  var text = "\nFiles since {since}: {comparison.changed.size} changed, {comparison.idle} idle, "
  text.add("{comparison.added.size} new, {comparison.removed.size} removed")
  text.add("{estimate_mark(comparison.is_estimate)}\n")
  for pattern in Pattern.all { text.add(files_with(pattern, comparison, style)) }

  added = style.section(
    "New files",
    [("PROMISED", :right), ("FILE", :left)],
    comparison.added.sorted_by(file => -file.promised),
    file => [style.size(file.promised, file.is_estimate()), file.label()],
  )

  removed = style.section(
    "Removed files",
    [("DATA", :right), ("FILE", :left)],
    comparison.removed.sorted_by(file => -file.measure.data_bytes()),
    file => [style.size(file.measure.data_bytes(), file.is_estimate()), file.label()],
  )

  text + added + removed
}

fn files_with(pattern: Pattern, comparison: Comparison, style: Style) -> Text {
  var matching = comparison.changed.filter(changed => changed.change.pattern == pattern)
  matching.sort_by(changed => -max(changed.change.filled, changed.change.freed))
  style.section(
    "Files {pattern.label}: {matching.size}",
    [
      ("FILLED", :right),
      ("FREED", :right),
      ("RUNS", :right),
      ("PER DAY", :right),
      ("PROMISED", :right),
      ("FILE", :left),
    ],
    matching,
    changed => [
      style.size(changed.change.filled, changed.change.is_estimate),
      style.size(changed.change.freed, changed.change.is_estimate),
      "{changed.trend.runs}",
      pace(changed.trend, comparison.step.to, style),
      style.size(changed.file.promised, changed.file.is_estimate()),
      changed.file.label(),
    ],
  )
}

fn pace(trend: Trend, now: Moment, style: Style) -> Text {
  per_day = trend.bytes_per_day(now) else return "-"
  style.size(per_day, trend.is_estimate)
}
