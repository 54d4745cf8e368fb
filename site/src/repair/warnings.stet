// What the technician should know about the row itself, and which tables are still needed.
import extra/text_order
import ../rules/cables { Cable, devices_of }
import ../rules/plan { Plan }
import ../rules/reach { connected_devices }
import ../rules/risks { not_known }
import ../rules/roles { Roles }
import ./by_rack { name_briefly, name_devices }
import ./checklist { Checklist }

// A server is never known by its name, so the checklist says what it takes for granted.
pub fn server_warning(plan: Plan) -> Str? {
  if plan.has_host_line { return none }
  "Servers are being taken to pass traffic, and a “host:” line in the plan corrects this."
}

// The steps don't protect these devices, and a misread report can make that the whole row.
pub fn cut_off_warning(plan: Plan, list: Checklist) -> Text? {
  row = list.work.sequence
  dark = plan.devices()
    .union(devices_of(row.start))
    .difference(connected_devices(row.roles, row.start + row.unchecked))
  if dark.is_empty() { return none }
  "Already cut off in the report: {name_devices(plan, dark.keys())}."
}

pub fn not_known_warning(plan: Plan, list: Checklist) -> Text? {
  row = list.work.sequence
  unsure = not_known(row.roles, row.start, row.unchecked)
  if unsure.is_empty() { return none }
  "Whether these are connected is not known: {name_briefly(plan, unsure)}."
}

pub fn unchecked_warning(roles: Roles, unchecked: [Cable]) -> Text? {
  if unchecked.is_empty() { return none }
  count = "Not checked: {unchecked.size.with_noun("planned cable", "planned cables")}."
  var devices = devices_of(unchecked).difference(roles.hosts).into_list()
  if devices.is_empty() { return count }

  text_order.sort_by(edit devices, name => name)
  tables = if devices.size == 1 { "table" } else { "tables" }
  "{count} Paste the {tables} of {devices.join(", ")}."
}

pub fn ask_for_table(unaccounted: Cable) -> Text {
  Cable { a, b } = unaccounted
  devices: Text = if a.device == b.device { a.device } else { "{a.device} or {b.device}" }
  "The cable between {a.label()} and {b.label()}. Paste the table of {devices}."
}
