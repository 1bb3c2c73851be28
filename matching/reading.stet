// How a value is read. These are the steps in order, each with the spec that its code is proved to
// follow.
//
// | Step | What it does                              | Code             | Spec             |
// | 1    | Lower-cases it, if its kind ignores case  | `respelled`      | `as_read`        |
// | 2    | Takes the blanks off its ends, for step 3 | `bare`           | `bare_chars`     |
// | 3    | Asks if what's left is empty or declared  | `is_meaningful`  | `is_meaningless` |
// | 4    | Drops it if so, and sorts its record      | `Record.cleaned` | `is_cleaned`     |
//
// A value that's kept is as step 1 left it, blanks and all. A declared value takes steps 1 and 2,
// by the same code. Step 4 is in record.stet, where `canonical` takes a whole list through it.

part of policy

// The one spelling in which an identifier is compared and reported.
pub fn Policy.respelled(self, take identifier: Identifier) -> Identifier {
  claim result == @as_read(old identifier)

  respelled(identifier, @ignoring_case.has(identifier.kind))
}

fn respelled(take identifier: Identifier, is_case_ignored: Bool) -> Identifier {
  if is_case_ignored { identifier.value = identifier.value.lower_ascii() }
  identifier
}

fn bare(take identifier: Identifier, is_case_ignored: Bool) -> Identifier {
  claim result.kind == (old identifier).kind
  claim utf8_chars(result.value) == bare_chars((old identifier).value, is_case_ignored)

  var form = respelled(identifier, is_case_ignored)
  form.value = trimmed(form.value)
  form
}

// A blank value needs no declaration, or every empty cell of an import would link to the others.
pub fn Policy.is_meaningful(self, identifier: Identifier) -> Bool {
  claim result == not @is_meaningless(@as_read(identifier))

  // Most values are bare already, and so need no copy.
  is_case_ignored = @ignoring_case.has(identifier.kind)
  is_bare = not is_case_ignored and not has_blank_end(identifier.value)
  form = if is_bare { identifier } else { bare(identifier, is_case_ignored) }
  not form.value.is_empty() and not @meaningless.has(form)
}

fn bare_placeholders(kinds: [Kind]) -> Set<Identifier> {
  claim every each: Identifier {
    result.has(each) == declares(kinds, each.kind, utf8_chars(each.value))
  }

  var placeholders = Set<Identifier>()
  for rank, kind in kinds {
    for at, value in kind.meaningless {
      invariant every each: Identifier {
        placeholders.has(each)
          == (declares(kinds[..rank], each.kind, utf8_chars(each.value))
            or (each.kind == kind.name and any done in kind.meaningless[..at] {
              bare_chars(done, kind.ignores_case) == utf8_chars(each.value)
            }))
      }

      form = bare(Identifier(kind.name, value), kind.ignores_case)
      prove every text: Text {
        (text == form.value) == (utf8_chars(text) == bare_chars(value, kind.ignores_case))
      } by {
        utf8_back(text, form.value)
      }

      placeholders.add(form)
    }
  }

  placeholders
}

pub spec fn Policy.as_read(self, identifier: Identifier) -> Identifier {
  opaque
  if ignores_case(@kinds, identifier.kind) {
    Identifier { ..identifier, value: identifier.value.lower_ascii() }
  } else {
    identifier
  }
}

spec fn ignores_case(kinds: [Kind], name: Text) -> Bool {
  opaque
  any kind in kinds { kind.name == name and kind.ignores_case }
}

pub spec fn bare_chars(value: Text, is_case_ignored: Bool) -> [Int] {
  opaque
  without_blank_ends(utf8_chars(if is_case_ignored { value.lower_ascii() } else { value }))
}

spec fn Policy.is_meaningless(self, as_read: Identifier) -> Bool {
  opaque
  chars = without_blank_ends(utf8_chars(as_read.value))
  chars.is_empty() or declares(@kinds, as_read.kind, chars)
}

pub spec fn declares(kinds: [Kind], name: Text, chars: [Int]) -> Bool {
  opaque
  any kind in kinds {
    kind.name == name
      and any value in kind.meaningless { bare_chars(value, kind.ignores_case) == chars }
  }
}

pub proof fn reading_keeps_the_meaning(policy: Policy) {
  claim every each: Identifier {
    policy.is_meaningful(policy.as_read(each)) == policy.is_meaningful(each)
  }

  prove every text: Text { text.lower_ascii().lower_ascii() == text.lower_ascii() }
}
