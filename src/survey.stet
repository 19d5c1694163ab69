// The file that a survey is saved in: a heading, a checksum, and then the pages.
import bytes { Bytes }
import sha256
import ./pages { Pages, has_no_backups, is_backup }

const heading = "reshuffle survey\n"
const checksum_size = 32

data Survey { pages: Pages }
Survey is Bytes { is_saved = true }

pub table Unreadable | message: LogLine {
  not_a_survey       | "this isn't a survey"
  damaged            | "the survey is damaged"
  other_version      | "the survey was saved by another version of this program"
}

pub Unreadable is Shown {
  fn text(self) -> LogLine { @message }
}

pub fn encode(take pages: Pages) -> List<u8> {
  body = bytes.encode(Survey { pages })
  concat([heading, sha256.sha256(body), body])
}

pub fn decode(saved: [u8]) -> Pages {
  claim if succeeds { has_no_backups(result) }

  rest = saved.strip_prefix(heading) else fail Unreadable.not_a_survey
  if rest.size < checksum_size { fail Unreadable.damaged }
  body = rest[checksum_size..]
  if rest[..checksum_size] != sha256.sha256(body) { fail Unreadable.damaged }

  var survey = bytes.try_decode<Survey>(body) else fail Unreadable.other_version
  survey.pages.retain((address, _) => not is_backup(address))  // Earlier versions recorded them.
  survey.pages
}

pub proof fn survey_reads_back(pages: Pages) {
  claim decode(encode(pages)) == pages.filter((address, _) => not is_backup(address))
}
