// Keeps the names of the lamps that are out of service in a file, which other panels may share.
import io
import json { Json }
import ./panel { Panel }

const file_name = "service.json"

// The screen waits this long for another panel's save. After that, a later call tries again.
const longest_wait = 100ms

data Record { out_of_service: Set<Text> }

Record is Json { is_saved = true }

pub type ServiceRecord {
  folder: Path,
  // Until the file has been read, or found not to be there, any lamp may be named in it.
  knows_list: Bool = false,
  // The lamps that were out after the last exchange. Any difference since is the gardener's doing.
  seen: Set<Text> = Set(),
  // Whether each lamp that the gardener has changed is now out, until that has been saved.
  unsaved: Map<Text, Bool> = Map(),
  // What went wrong at the last exchange, if anything did.
  pub readonly problem: Text? = none,
}

pub fn ServiceRecord.new(folder: Path) -> ServiceRecord { ServiceRecord { folder } }

pub fn ServiceRecord.has_seen(self, panel: Panel) -> Bool {
  @seen == panel.overrides.out_of_service
}

fn ServiceRecord.is_saved(self) -> Bool { @unsaved.is_empty() }

pub fn ServiceRecord.keep_up(edit self, edit panel: Panel) {
  @problem = none
  @exchange(edit panel) catch e {
    action = if @is_saved() { "read" } else { "save" }
    why = match e {
      io.Error(reason) => "{reason}"
      json.Error(_) => "lamps/{file_name} is damaged"
    }

    outcome = if @knows_list { "" } else { " Every lamp was taken out, to be safe." }
    @problem = "Can't {action} which lamps are in service: {why}.{outcome}"
  }
}

// Gives the panel the file's changes, and the file the panel's. Only the lamps that were changed
// here are written, so another panel's changes aren't undone, and a damaged file is left alone.
fn ServiceRecord.exchange(edit self, edit panel: Panel) {
  for name in panel.overrides.out_of_service.difference(@seen) { @unsaved[name] = true }
  for name in @seen.difference(panel.overrides.out_of_service) { @unsaved[name] = false }
  @seen = panel.overrides.out_of_service

  path: Path = "{@folder}/{file_name}"
  listed = names_at(path) catch e {
    // If there's a file in place of the folder, there's no list.
    if e is io.Error(io.Error { reason: :not_folder, .. }) { @knows_list = true }
    if not @knows_list {
      @go_by(Set.of(panel.house.lamps.map(lamp => lamp.name)), edit panel)
    }

    fail e
  }

  @knows_list = true
  @go_by(listed, edit panel)
  if @is_saved() { return }

  io.make_folders(@folder)
  io.update(path, wait: longest_wait, saved => {
    record = Record { out_of_service: with_changes(names_in(saved), @unsaved) }
    concat([json.encode(record), "\n"])
  })

  @unsaved.clear()
}

// These lamps are out, and no others, except for the gardener's changes.
fn ServiceRecord.go_by(edit self, take listed: Set<Text>, edit panel: Panel) {
  @seen = with_changes(listed, @unsaved)
  if not @has_seen(panel) { panel.set_out_of_service(@seen) }
}

// A link that leads nowhere is a list that can't be read, and not one that has been removed.
fn names_at(path: Path) -> Set<Text> {
  if io.stat_no_follow(path) is none { Set() } else { names_in(io.read(path)) }
}

fn names_in(file: [u8]?) -> Set<Text> {
  json.decode_strict<Record>(file else return Set()).out_of_service
}

fn with_changes(take names: Set<Text>, changes: Map<Text, Bool>) -> Set<Text> {
  claim every name: Text {
    result.has(name) == (changes.get(name) else (old names).has(name))
  }

  for name, is_out in changes {
    if is_out { names.add(name) } else { names.swap_remove(name) }
  }

  names
}
