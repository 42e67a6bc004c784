// Which official street a parent's spelling means.
part of official

// The key of the street that a parent means by `name`.
pub fn Official.find_street(self, name: Str) -> Text {
  claim result == street_key(name) or @fits_best(street_key(name), result)
  claim every best: Text {
    if @fits_best(street_key(name), best) { result == best }
  }

  key = street_key(name)
  meant_key(key, @streets_like(key))
}

// The keys of the streets that a parent could mean by `key`, some of them more than once.
pub fn Official.streets_like(self, key: Str) -> List<Text> {
  claim every other: Text {
    result.has(other) == (loose_key(other) == loose_key(key) and @has_street(other))
  }

  adopted = @streets.all_with_key(it => it.spelling, loose_key(key)).keys().map(id => id.1)
  added = @added_streets.all_with_key(it => it.spelling, loose_key(key)).keys()
  adopted + added
}

fn Official.has_apostrophe_tie(self, key: Str) -> Bool {
  claim result == @fits_twins(key)

  has_apostrophe_tie(key, @streets_like(key))
}

pub spec fn Official.fits(self, key: Text, street: Text) -> Bool {
  loose_key(street) == loose_key(key) and @has_street(street)
}

pub spec fn Official.fits_best(self, key: Text, street: Text) -> Bool {
  @fits(key, street) and every other: Text {
    if @fits(key, other) { other == street or is_closer(street, other, key) }
  }
}

pub spec fn Official.fits_twins(self, key: Text) -> Bool {
  not @has_street(key) and any one: Text, other: Text {
    @fits(key, one) and @fits(key, other) and are_twins(one, other, key)
  }
}
