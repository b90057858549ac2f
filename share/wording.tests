fn alike(a: Str, b: Str) -> Bool { are_alike(key_words(a), key_words(b)) }

expect alike("Split boost hose", "Boost hose split/loose")
expect alike("Leaking injector", "INJECTORS LEAK")
expect alike("Worn turbo", "Turbocharger")
expect not alike("Crank sensor fault", "NOx sensor fault")
expect not alike("Leaking trailer coupling", "Leaking brake chamber")
expect not alike(each("", "or", "Fuse"), "")
