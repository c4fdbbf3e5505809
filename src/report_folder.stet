// Keeps missing.csv and problems.txt up to date. A report that can't be saved doesn't stop the
// intake, and is tried again at the next scan.
import io
import printf
import ./books { Books }
import ./layout { Folder }
import ./reports

pub type ReportFolder {
  top: Path,
  is_ranking_stale: Bool = true,
  saved_problems: List<Text>? = none,
}

pub fn ReportFolder.new(top: Path) -> ReportFolder { ReportFolder { top } }

pub fn ReportFolder.mark_ranking_stale(edit self) { @is_ranking_stale = true }

// Saves each report that's missing or out of date. One that can't be saved is added to `problems`.
pub fn ReportFolder.update(edit self, books: Books, edit problems: List<Text>) {
  if @is_ranking_stale or not @has("missing.csv") {
    failure = @save("missing.csv", reports.missing_csv(books))
    if failure is some(problem) { problems.push(problem) } else { @is_ranking_stale = false }
  }

  if problems != @saved_problems or not @has("problems.txt") {
    text = problems.map(problem => printf.replace_control_chars(problem) + "\n").join("")
    failure = @save("problems.txt", text)
    if failure is some(problem) { problems.push(problem) } else { @saved_problems = problems }
  }
}

// If it can't be told, saving the report again will say why.
fn ReportFolder.has(self, name: Str) -> Bool {
  io.exists(Folder.reports.file(@top, name)) catch _ { false }
}

// Returns the problem, if there is one.
fn ReportFolder.save(self, name: Str, text: Str) -> Text? {
  {
    io.make_folders(Folder.reports.path(@top))
    io.save(Folder.reports.file(@top, name), text)
    none
  } catch e {
    "reports/{name}: it can't be saved: {e.reason}"
  }
}
