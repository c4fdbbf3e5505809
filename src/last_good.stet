// Chooses which version of each catalog file and alias file is in use.
//
// A file that can't be used keeps its last good version, even if it's renamed. A scan never sees a
// rename, so it tells one by the contents. `Tracing.accept` has that rule, and `may_have_swapped`
// has its one exception.
import ./catalogs { Catalog }
import ./inputs { InputFolder }
import ./settling { Sighting }

pub data CatalogFiles {
  recordings: KeptFolder = KeptFolder {},
  aliases: KeptFolder = KeptFolder {},
}

// What a scan keeps of one folder, by the files' names.
pub data KeptFolder {
  // The last good contents. A name that has gone stays for as long as its rows do.
  versions: Map<Text, List<u8>> = Map(),
  sightings: Map<Text, Sighting> = Map(),
}

pub fn CatalogFiles.catalog(self) -> Catalog {
  var rows = List<catalogs.CatalogRow>()
  for _, file in @recordings.versions { rows.append(catalogs.parse(file, is_alias: false)) }
  for _, file in @aliases.versions { rows.append(catalogs.parse(file, is_alias: true)) }
  Catalog.of(rows)
}

// Reads the folder's settled files, and returns what to keep in place of `before`.
pub fn rescan(before: KeptFolder, edit folder: InputFolder, is_alias: Bool) -> KeptFolder {
  var tracing = Tracing.new(before, folder)
  for name in folder.settled() {
    contents = take_good_file(edit folder, name, is_alias) else continue
    tracing.accept(name, contents, folder)
  }

  var kept = tracing.finish(folder)
  if folder.hold_on_removals() is none { kept.versions.retain((name, _) => not folder.lacks(name)) }
  kept
}

fn take_good_file(edit folder: InputFolder, name: Str, is_alias: Bool) -> List<u8>? {
  contents = try folder.take_file(name)
  _ = catalogs.parse(contents, is_alias) catch e {
    folder.refuse(name, e.reason)
    return none
  }

  contents
}

// Works out what has become of the files that the last scan kept.
type Tracing {
  before: read KeptFolder,
  versions: Map<Text, List<u8>>,
  // The files that haven't turned up in good order. Each is listed under the name that it seems to
  // have now, with the name that it has in `before`.
  unfound: Map<Text, Text>,
}

fn Tracing.new(before: KeptFolder, folder: InputFolder) -> Tracing {
  from before

  names = before.versions.keys().filter(name => not folder.has_accepted(name))
  Tracing { before, versions: before.versions, unfound: Map.of(names, name => (name, name)) }
}

// A good file is an edit of the one that had its name, unless it's just what an unfound file last
// was. Then it's that file, renamed.
fn Tracing.accept(edit self, name: Str, take contents: List<u8>, folder: InputFolder) {
  displaced = @unfound.swap_remove(name)
  is_unchanged = displaced is some(kept_as) and @before.versions[kept_as] == contents
  renamed_from = if is_unchanged { none } else { @unfound_with(contents) }
  @versions[name] = contents

  old_name = renamed_from else return
  if displaced is some(kept_as) {
    // The file that had this name may still be about, so the two seem to have swapped names.
    @unfound[old_name] = kept_as
  } else if folder.lacks(old_name) {
    // Its rows have moved with it, so its old name doesn't wait as a removal would.
    _ = @versions.swap_remove(old_name)
  }
}

// A name that has left `versions` has already been taken for another file's old name.
fn Tracing.unfound_with(self, contents: [u8]) -> Text? {
  for name, kept_as in @unfound {
    if @before.versions[kept_as] == contents and @versions.has(name) { return name }
  }

  none
}

// A file that lost its name to another, and hasn't turned up, keeps its rows under the name that
// the other left.
fn Tracing.finish(take self, folder: InputFolder) -> KeptFolder {
  sightings = folder.sightings()
  has_new_unusable_file = sightings.any((name, file) => {
    not file.is_accepted and @before.sightings.get(name)?.is_same_file(file) != true
  })

  var versions = take @versions
  for name, kept_as in @unfound {
    if kept_as == name or not versions.has(name) { continue }
    if may_have_swapped(kept_as, name, @before, folder, has_new_unusable_file) {
      versions[name] = @before.versions[kept_as]
    }
  }

  KeptFolder { versions, sightings }
}

// An edit can also make the file at `name` just what the one at `other` last was. It's known to be
// an edit if that file was good, no unusable file has come or changed that could now be it, and no
// good file has gone from `other`.
fn may_have_swapped(
  name: Str,
  other: Str,
  before: KeptFolder,
  folder: InputFolder,
  has_new_unusable_file: Bool,
) -> Bool {
  not before.was_good(name)
    or has_new_unusable_file
    or (before.was_good(other) and folder.lacks(other))
}

fn KeptFolder.was_good(self, name: Str) -> Bool { @sightings.get(name)?.is_accepted == true }
