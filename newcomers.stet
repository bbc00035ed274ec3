// Finds the newcomers their places among the known keys.

part of saved_order

fn updated_order<K: Key + Copy>(current: Set<K>, known: Set<K>, newcomers: Placement) -> List<K> {
  claim is_update(result, current.keys(), known.keys())
  claim is_placed(result, current.keys(), known.keys(), newcomers)

  match newcomers {
    :first => new_keys(current, known) + known.keys()
    :last => known.keys() + new_keys(current, known)
    :after_neighbor => order_by_neighbors(current, known)
  }
}

fn new_keys<K: Key + Copy>(current: Set<K>, known: Set<K>) -> List<K> {
  claim result == current.keys().filter(key => not known.keys().has(key))
  claim result.all_distinct(key => key)

  proof filter_same(current.keys(), key => not known.has(key), key => not known.keys().has(key))
  current.keys().filter(key => not known.has(key))
}

// In the default order, each run of newcomers is at the start or follows a known key. It keeps that
// place, so no key is inserted in the middle, and the work is linear.
fn order_by_neighbors<K: Key + Copy>(current: Set<K>, known: Set<K>) -> List<K> {
  claim is_update(result, current.keys(), known.keys())
  claim follows_neighbors(result, current.keys(), known.keys())

  defaults = current.keys()
  var order = List<K>()
  push_run(edit order, defaults, known, 0)
  for done, key in known.keys() {
    invariant order.all_distinct(each => each)
    invariant every each in order { defaults.has(each) or known.keys().has(each) }
    invariant order.filter(each => known.keys().has(each)) == known.keys()[..done]
    invariant follows_neighbors(order, defaults, known.keys())
    invariant every index, each in defaults {
      known.keys().has(each)
        or order.has(each)
        or (index > 0 and not order.has(defaults[index - 1]))
    }

    prove not order.has(key)
    order.push(key)
    if current.position(key) is some(index) { push_run(edit order, defaults, known, index + 1) }
  }

  prove every index in 0..defaults.size { order.has(defaults[index]) }
  order
}

// Pushes the run of newcomers that begins at this index of the default order. It may be empty.
fn push_run<K: Key + Copy>(edit order: List<K>, defaults: [K], known: Set<K>, start: Size) {
  from defaults
  proved require start <= defaults.size, defaults.all_distinct(key => key)
  proved require if start == 0 { order.is_empty() } else { order.last() == defaults[start - 1] }
  proved require order.all_distinct(key => key), follows_neighbors(order, defaults, known.keys())

  claim order.all_distinct(key => key), follows_neighbors(order, defaults, known.keys())
  claim order.filter(key => known.keys().has(key))
    == (old order).filter(key => known.keys().has(key))
  claim order.size >= old order.size
  claim {
    end = start + order.size - old order.size
    end <= defaults.size
      and order == old order + defaults[start..end]
      and (end == defaults.size or known.has(defaults[end]))
  }

  var index = start
  while index < defaults.size and not known.has(defaults[index]) {
    invariant start <= index <= defaults.size and order == old order + defaults[start..index]
    invariant order.all_distinct(key => key), follows_neighbors(order, defaults, known.keys())
    invariant order.filter(key => known.keys().has(key))
      == (old order).filter(key => known.keys().has(key))
    invariant if index == 0 { order.is_empty() } else { order.last() == defaults[index - 1] }

    prove not order.has(defaults[index])
    order.push(defaults[index])
    index += 1
  }
}
