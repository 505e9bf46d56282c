// Puts a survey into words.
import printf
import time
import unicode
import ./byte_order
import ./calendar
import ./change { Pattern }
import ./customers { Customers }
import ./departure { Departure }
import ./fewest
import ./forecast { Forecast, Lasting }
import ./gaps { Gap }
import ./history { Comparison }
import ./inventory { File }
import ./margin { Headroom, Margin }
import ./style { Style }
import ./survey { Survey }
import ./trend { Trend }
import ./uptake { Uptake }

// What a history adds to the report.
pub data FromHistory {
  forecast: Forecast?,      // none until some file has a rate
  comparison: Comparison?,  // none on the first run
}

// Returns the whole report. `leaving` has the customers who were given to --without.
pub fn of_run(
  survey: Survey,
  from_history: FromHistory?,
  margin: Margin,
  leaving: Set<Text>,
  style: Style,
) -> Text {
  var text = summary(survey, margin, style)
  if not leaving.is_empty() { text.add(of_departure(leaving, survey, margin, style)) }
  if from_history is some(known) { text.add(of_forecast(known.forecast, survey, style)) }

  text.add(who_could_fill(survey, style))
  text.add(largest_promises(survey, style))
  text.add(caveats(survey, style))
  if from_history is some(known) { text.add(of_comparison(known.comparison, survey, style)) }
  text
}

fn summary(survey: Survey, margin: Margin, style: Style) -> Text {
  is_estimate = survey.is_estimate()
  files = survey.inventory.files
  with_holes = files.count((_, file) => file.promised > 0)
  unicode.format_table(
    [
      summary_row("Files with holes", "{with_holes} of {files.size}", is_estimate),
      summary_row("Disk size", style.size(survey.disk.size)),
      summary_row("Free now", style.size(survey.disk.available)),
      summary_row(
        "Still promised",
        style.size(survey.inventory.promised, is_estimate),
        is_estimate,
      ),
      summary_row("Margin", style.size(margin.bytes_on(survey.disk))),
      headroom_row(survey.headroom(margin), is_estimate, style),
    ],
    [:left, :right],
  )
}

// This rounds to the safe side, since someone will act on the figure as it's printed.
fn headroom_figure(headroom: Headroom, is_estimate: Bool, style: Style) -> Text {
  match headroom {
    :can_sell(more) => style.size(more, is_estimate, :floor)
    :oversold_by(excess) => style.size(excess, is_estimate, :ceiling)
  }
}

fn headroom_row(headroom: Headroom, is_estimate: Bool, style: Style) -> List<Text> {
  label = if headroom is :can_sell(_) { "Can still sell" } else { "Oversold by" }
  summary_row(label, headroom_figure(headroom, is_estimate, style), is_estimate)
}

fn summary_row(label: Str, figure: Str, is_estimate: Bool = false) -> List<Text> {
  if is_estimate { [label, figure, "(estimate)"] } else { [label, figure] }
}

fn estimate_mark(is_estimate: Bool) -> Str {
  if is_estimate { " (estimate)" } else { "" }
}

fn customers_in(survey: Survey) -> Customers {
  Customers(survey.inventory, survey.gaps.map(gap => gap.customer()))
}

fn who_could_fill(survey: Survey, style: Style, effort: Int = fewest.default_effort) -> Text {
  if survey.disk.available == 0 { return "\nThe disk is already full.\n" }

  mark = estimate_mark(survey.is_estimate())
  everyone = customers_in(survey)
  found = fewest.to_fill(everyone, survey.disk.available, effort)
    else return "\nAll the customers together couldn't fill the disk{mark}.\n"

  size = found.group.size
  count = if found.at_least < size { "between {found.at_least} and these {size}" } else { "{size}" }
  together = style.size(everyone.could_claim(found.group), survey.is_estimate())
  style.section(
    "Fewest customers who could fill the disk: {count}, promised {together}{mark}",
    [("PROMISED", :right), ("CUSTOMER", :left)],
    found.group,
    position => {
      customer = everyone.all[position]
      [style.size(everyone.could_claim([position]), customer.is_estimate), customer.name]
    },
  )
}

fn largest_promises(survey: Survey, style: Style) -> Text {
  style.section(
    "Files",
    [
      ("PROMISED", :right),
      ("LENGTH", :right),
      ("DATA", :right),
      ("HOLES", :right),
      ("FILE", :left),
    ],
    largest_first(survey, file => file.promised > 0),
    file => [
      style.size(file.promised, file.is_estimate()),
      style.size(file.measure.length()),
      style.size(file.measure.data_bytes(), file.is_estimate()),
      style.size(file.measure.hole_bytes(), file.is_estimate()),
      file.label(),
    ],
  )
}

fn caveats(survey: Survey, style: Style) -> Text {
  estimates = style.section(
    "Estimates, marked ~",
    [("FILE", :left), ("WHY", :left)],
    largest_first(survey, file => file.is_estimate()),
    file => [file.label(), file.measure.why_estimated() else panic("an estimate has a reason")],
  )

  elsewhere = style.section(
    "On other disks, and left out",
    [("NAME", :left)],
    survey.on_other_disks,
    name => [name],
  )
  estimates + places_missed(survey.gaps, style) + elsewhere
}

// Lists each blind spot, and then each customer whose folders changed.
fn places_missed(found: [Gap], style: Style) -> Text {
  var blind_spots = List<(Str, Str)>(), changed = Set<Text>()
  for gap in found {
    match gap.cause {
      :blind_spot(reason) => blind_spots.push((gap.path, reason))
      :abandoned | :changed =>
        _ = changed.add(if gap.path.is_empty() { "." } else { gap.customer() })
    }
  }

  not_surveyed = style.section(
    "Not surveyed, so more may be promised",
    [("NAME", :left), ("WHY", :left)],
    blind_spots,
    ((path, reason)) => [path, reason],
  )

  not_surveyed
    + style.section(
      "Changed during the survey, so a file may have been missed",
      [("CUSTOMER", :left)],
      byte_order.sorted(changed),
      name => [name],
    )
}

fn largest_first(survey: Survey, is_wanted: fn(File) -> Bool) -> List<read File> {
  var files = List<read File>()
  for _, file in survey.inventory.files {
    if is_wanted(file) { files.push(file) }
  }

  files.sort_by(file => -file.promised)
  files
}

fn of_departure(leaving: Set<Text>, survey: Survey, margin: Margin, style: Style) -> Text {
  departure = Departure(leaving, survey)
  handed_back = style.size(departure.handed_back, departure.is_estimate)
  no_longer_promised = style.size(departure.no_longer_promised, departure.is_estimate)

  headroom = departure.headroom(survey, margin)
  label = if headroom is :can_sell(_) { "Could then sell" } else { "Still oversold by" }
  is_estimate = survey.is_estimate()

  "\nWithout {printf.replace_control_chars(byte_order.sorted(leaving).join(", "))}\n"
    + figure_line("Data handed back", handed_back, departure.is_estimate)
    + figure_line("No longer promised", no_longer_promised, departure.is_estimate)
    + figure_line(label, headroom_figure(headroom, is_estimate, style), is_estimate)
}

fn figure_line(label: Str, figure: Str, is_estimate: Bool) -> Text {
  "{label}: {figure}{estimate_mark(is_estimate)}\n"
}

fn of_forecast(found: Forecast?, survey: Survey, style: Style) -> Text {
  forecast = found else return "\nNo forecast yet.\n"
  "\nMargin lasts: {how_long(forecast.margin, forecast)}\n"
    + "Disk lasts: {how_long(forecast.disk, forecast)}\n"
    + "Files with no rate yet: {forecast.without_rate}\n"
    + who_is_growing(forecast.uptakes, survey, style)
}

fn how_long(lasting: Lasting, forecast: Forecast) -> Text {
  words: Text = match lasting {
    :already_gone => "already gone"
    :over_ten_years => "over 10 years"
    :days(days) => {
      count = "{if forecast.is_estimate { "~" } else { "" }}{days}"
      "{count} {if days == 1 { "day" } else { "days" }}, to {calendar.date_after(forecast.made, days)}"
    }
  }

  words + estimate_mark(forecast.is_estimate)
}

fn who_is_growing(uptakes: Map<Text, Uptake>, survey: Survey, style: Style) -> Text {
  everyone = customers_in(survey)
  var growing = List<(Int, Uptake)>()
  for position, customer in everyone.all {
    if uptakes.get(customer.name) is some(uptake) and uptake.in_30_days > 0 {
      growing.push((position, uptake))
    }
  }

  growing.sort_by(((position, uptake)) => {
    (-uptake.in_30_days, byte_order.key(everyone.all[position].name))
  })

  style.section(
    "Customers who are growing",
    [("1 DAY", :right), ("30 DAYS", :right), ("PROMISED", :right), ("CUSTOMER", :left)],
    growing,
    ((position, uptake)) => {
      customer = everyone.all[position]
      is_estimate = customer.is_estimate or uptake.has_estimated_base
      [
        style.size(uptake.in_a_day, is_estimate),
        style.size(uptake.in_30_days, is_estimate),
        style.size(everyone.could_claim([position]), customer.is_estimate),
        customer.name,
      ]
    },
  )
}

pub const first_run = "\nThis is the first run, so there's nothing to compare with yet.\n"

fn of_comparison(found: Comparison?, survey: Survey, style: Style) -> Text {
  comparison = found else return first_run
  second = Moment.from_seconds(comparison.step.from.seconds())
  since = "{time.date(second)} {time.time_of_day(second)} UTC"
  var text = "\nFiles since {since}: {comparison.changed.size} changed, {comparison.idle} idle, "
  text.add("{comparison.added.size} new, {comparison.removed.size} removed")
  text.add("{estimate_mark(comparison.is_estimate)}\n")
  for pattern in Pattern.all { text.add(files_with(pattern, comparison, style)) }

  files = survey.inventory.files
  added = style.section(
    "New files",
    [("PROMISED", :right), ("FILE", :left)],
    comparison.added.sorted_by(at => -files.value_at(at).promised),
    at => {
      file = files.value_at(at)
      [style.size(file.promised, file.is_estimate()), file.label()]
    },
  )

  removed = style.section(
    "Removed files",
    [("DATA", :right), ("FILE", :left)],
    comparison.removed.sorted_by(file => -file.measure.data_bytes()),
    file => [style.size(file.measure.data_bytes(), file.is_estimate()), file.label()],
  )

  text + added + removed
}

fn files_with(pattern: Pattern, comparison: Comparison, style: Style) -> Text {
  var matching = comparison.changed.filter(changed => changed.change.pattern == pattern)
  matching.sort_by(changed => -max(changed.change.filled, changed.change.freed))
  style.section(
    "Files {pattern.label}: {matching.size}",
    [
      ("FILLED", :right),
      ("FREED", :right),
      ("RUNS", :right),
      ("PER DAY", :right),
      ("PROMISED", :right),
      ("FILE", :left),
    ],
    matching,
    changed => [
      style.size(changed.change.filled, changed.change.is_estimate),
      style.size(changed.change.freed, changed.change.is_estimate),
      "{changed.trend.runs}",
      pace(changed.trend, comparison.step.to, style),
      style.size(changed.file.promised, changed.file.is_estimate()),
      changed.file.label(),
    ],
  )
}

fn pace(trend: Trend, now: Moment, style: Style) -> Text {
  per_day = trend.bytes_per_day(now) else return "-"
  style.size(per_day, trend.is_estimate)
}
