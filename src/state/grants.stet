// The catalog's columns, and each analyst's binding grants.
part of state

pub data EntitlementIndexes {
  table: store.Index<Text>,
  // Open trials. The first two are by when they end, and the others by their ids.
  open: store.Index<Moment>,
  clean: store.Index<Moment>,
  ids: store.Index<Text>,
  blocked: store.Index<Text>,
}

pub EntitlementIndexes is store.Indexes<EntitlementKey, Entitlement> {
  fn add_keys(edit self, key: EntitlementKey, held: Entitlement) {
    (_, table) = key
    @table.add(table)
    trial = held.trial else return
    @open.add(trial.ends_at)
    @ids.add_unique(trial.id)  // A refusal names its trial by this alone.
    if trial.is_clean { @clean.add(trial.ends_at) } else { @blocked.add(trial.id) }
  }
}

pub fn State.columns_of(self, table: Str) -> Set<Name> {
  @catalog.read(table, described => described.columns) else Set()
}

pub fn State.grants_of(self, analyst_id: Str, table: Str) -> Grants {
  @entitlements.read((analyst_id, table), held => held.grants) else []
}

// An open trial is closed, since its proposal could bring back what this takes away.
pub fn State.set_grants(edit self, analyst_id: Str, table: Str, grants: Grants, now: Moment) {
  if @is_on_trial((analyst_id, table)) { _ = @close_trial(analyst_id, table, :superseded, now) }

  @entitlements.put((analyst_id, table), Entitlement(grants))
}

// Returns false if it had to leave some, since their trials wouldn't fit in this change.
pub fn State.revoke_grants(edit self, analyst_id: Str, now: Moment) -> Bool {
  keys = @entitlements.keys_in(:under(analyst_id))
  var trials_closed = 0
  for done, key in keys {
    invariant every i in done..keys.size {
      identical(@entitlements.row(keys[i]), (old @entitlements).row(keys[i]))
    }

    invariant @approves_nothing_since(old self)
    invariant trial_rules.has_kept_open_trials(old self, self)

    if @is_on_trial(key) {
      if trials_closed >= max_trials_closed { return false }
      trials_closed += 1
    }

    (owner, table) = key
    @set_grants(owner, table, [], now)
  }

  true
}

// The keys of the table's entitlements that name any column but these.
pub fn State.holders_beyond(self, table: Str, kept: Set<Name>) -> List<EntitlementKey> {
  claim every key: EntitlementKey {
    (_, on_table) = key
    if on_table == table and @entitlements.row(key) is some(held) and not held.is_within(kept) {
      any found in result { found == key }
    }
  }

  keys = @entitlements.all_with_key(it => it.table, table).keys()
  keys.filter(key => @entitlements.read(key, held => held.is_within(kept)) == false)
}

spec fn State.is_within(self, key: EntitlementKey, columns: Set<Name>) -> Bool {
  @entitlements.row(key) is some(held) and held.is_within(columns)
}

// Takes every column but those `kept` out of these entitlements' grants.
pub fn State.cut_grants(edit self, keys: [EntitlementKey], kept: Set<Name>, now: Moment) {
  claim every key in keys { @is_within(key, kept) }
  claim every key: EntitlementKey {
    identical(@entitlements.row(key), (old @entitlements).row(key)) or @is_within(key, kept)
  }

  for done, key in keys {
    invariant every i in 0..done { @is_within(keys[i], kept) }
    invariant every any_key: EntitlementKey {
      identical(@entitlements.row(any_key), (old @entitlements).row(any_key))
        or @is_within(any_key, kept)
    }

    invariant @approves_nothing_since(old self)
    invariant trial_rules.has_kept_open_trials(old self, self)

    held = @entitlements.get(key) else panic("an entitlement is never removed")
    (analyst_id, table) = key
    if not held.is_within(kept) {
      @set_grants(analyst_id, table, held.grants_within(kept), now)
    }
  }
}
