// The written forms that each reading may have, and what each one costs.
import ./kana { Kana }

// A lower cost means a likelier word.
pub type Cost = u32

pub data Form { written: Text, cost: Cost }
pub data Entry { reading: Kana, form: Form }

// `order` is how many entries had been added before this one.
data Listing { form: Form, order: Size }

// Each reading's forms are kept newest first, so that the newer of two at one cost is offered
// first.
pub type Dictionary {
  forms: Map<Kana, List<Listing>> = Map(),
  longest_reading: Size = 0,
  added: Size = 0,
}
  claim every reading, _ in @forms { reading.size <= @longest_reading }

pub spec fn Dictionary.listed(self, reading: [Char]) -> [Form] {
  (@forms.get(reading) else []).map(listing => listing.form)
}

pub spec fn Dictionary.has(self, entry: Entry) -> Bool { @listed(entry.reading).has(entry.form) }

// A reading's forms after one more is added, which replaces any that's written in the same way.
pub spec fn with_form(forms: [Form], added: Form) -> [Form] {
  [added] + forms.filter(form => form.written != added.written)
}

proof fn dropping_a_form(listings: [Listing], written: Str) {
  claim listings.filter(listing => listing.form.written != written).map(listing => listing.form)
    == listings.map(listing => listing.form).filter(form => form.written != written)

  if listings.size > 0 { dropping_a_form(listings[..listings.size - 1], written) }
}

pub fn Dictionary.new() -> Dictionary { Dictionary {} }

// Adds the entry. If its reading already has that written form, the new cost replaces the old.
pub fn Dictionary.add(edit self, entry: Entry) {
  claim @listed(entry.reading).has(entry.form)
  claim @listed(entry.reading) == with_form((old self).listed(entry.reading), entry.form)

  // No other entry is lost.
  claim every other: Kana {
    other == entry.reading or @listed(other) == (old self).listed(other)
  }

  claim every form in (old self).listed(entry.reading) {
    form.written == entry.form.written or @listed(entry.reading).has(form)
  }

  @longest_reading = max(@longest_reading, entry.reading.size)
  edit forms = @forms.get_or_insert(entry.reading, [])
  proof dropping_a_form(forms, entry.form.written)
  forms.retain(listing => listing.form.written != entry.form.written)
  forms.insert(0, Listing { form: entry.form, order: @added })
  @added += 1
}

pub fn Dictionary.cheapest(self, reading: [Char]) -> Form? {
  claim (result is none) == @listed(reading).is_empty()
  claim if result is some(best) {
    @listed(reading).has(best) and every form in @listed(reading) { best.cost <= form.cost }
  }

  // Dividing a phrase looks up every span of it, and most are too long to be worth hashing.
  if reading.size > @longest_reading { return none }
  (try @forms.get(reading)).min_by(listing => listing.form.cost)?.form
}

// Returns the ways to write a reading, cheapest first.
pub fn Dictionary.written_forms(self, reading: [Char]) -> List<Text> {
  forms = @forms.get(reading) else return []
  forms.sorted_by(listing => listing.form.cost).map(listing => listing.form.written)
}

// Returns the entries whose written forms are wanted, oldest first.
pub fn Dictionary.entries_where(self, is_wanted: fn(Str) -> Bool) -> List<Entry> {
  claim every entry in result { @has(entry) }
  claim every entry: Entry {
    if @has(entry) and is_wanted(entry.form.written) { result.has(entry) }
  }

  var found = List<(Size, Entry)>()
  for reading, listings in @forms {
    invariant every done, listed in @forms {
      _rest.has(done) or every listing in listed {
        if is_wanted(listing.form.written) {
          found.has((listing.order, Entry { reading: done, form: listing.form }))
        }
      }
    }

    spec before = found
    for at, listing in listings {
      invariant every (_, entry) in found { @has(entry) }
      invariant every earlier in before { found.has(earlier) }
      invariant every done in listings[..at] {
        if is_wanted(done.form.written) {
          found.has((done.order, Entry { reading, form: done.form }))
        }
      }

      if is_wanted(listing.form.written) {
        found.push((listing.order, Entry { reading, form: listing.form }))
      }
    }
  }

  found.sorted_by(((order, _)) => order).map(((_, entry)) => entry)
}
