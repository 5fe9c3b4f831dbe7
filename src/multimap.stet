// Maps that have a list of items under each key, as the routes do.

pub spec fn is_listed<K: Key, V: Equal>(lists: Map<K, List<V>>, key: K, item: V) -> Bool {
  lists.get(key) is some(items) and items.has(item)
}

pub fn list_under_each<K: Key + Plain, V: Equal + Plain>(
  edit lists: Map<K, List<V>>,
  keys: [K],
  added: V,
) {
  claim every key: K, item: V {
    is_listed(lists, key, item)
      == (is_listed(old lists, key, item) or (item == added and keys.has(key)))
  }

  for at, next in keys {
    invariant every key: K, item: V {
      is_listed(lists, key, item)
        == (is_listed(old lists, key, item) or (item == added and keys[..at].has(key)))
    }

    lists.get_or_insert(next, []).push(added)
  }
}
