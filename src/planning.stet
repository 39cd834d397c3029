// Works out what a batch would do. Only `State.apply_batch` puts that in the feeds.
import ./batch_limits { max_rewritten_bytes }
import ./dictionary { Dictionary }
import ./differences { Difference }
import ./entries { Audience, Edits }
import ./rejection { Rejection }

// What a batch changes for each audience.
pub data Plan { school: Difference, public: Difference, archive: Difference }

pub fn Plan.difference(self, audience: Audience) -> read Difference {
  match audience {
    :school => @school
    :public => @public
    :archive => @archive
  }
}

// Makes a batch's edits to a dictionary. PREVIEW and COMMIT share this, so they can't disagree.
pub fn plan_batch(edit dictionary: Dictionary, edits: Edits) -> Plan {
  claim dictionary.revises(old dictionary)
  claim if succeeds {
    result.school.is_between(old dictionary, dictionary, :school)
      and result.public.is_between(old dictionary, dictionary, :public)
      and result.archive.is_between(old dictionary, dictionary, :archive)
  }

  // This comes first, since a batch that's too big may not even fit in memory.
  rewritten = edits.sum(change => dictionary.bytes_rewritten_by(change))
  if rewritten > max_rewritten_bytes { fail Rejection.too_big }

  before = copy dictionary
  dictionary.edit_all(edits)
  edited = edits.map(change => change.id())
  Plan {
    school: differences.between(before, dictionary, edited, :school),
    public: differences.between(before, dictionary, edited, :public),
    archive: differences.between(before, dictionary, edited, :archive),
  }
}
