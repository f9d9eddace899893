// The copies that a storage slot makes before it saves over text that it couldn't wholly read. Text
// that it can't read at all goes under KEY.unread, and later ones under KEY.unread.2 and so on.
// Text that it would drop a part of goes under KEY.replaced. It never removes any of them.

fn keys_from(prefix: Str) -> List<Text> {
  Storage.keys(:unsent).filter(key => key.starts_with(prefix))
}

pub fn newest_unread(key: Str) -> Text? {
  newest = try keys_from("{key}.unread").max_by(name => name.cut_last('.').1?.to_int() else 1)
  Storage.get(:unsent, newest)
}

pub fn erase(key: Str) {
  for name in keys_from("{key}.") { _ = Storage.set(:unsent, name, none) }
}
