// Fixed-size summaries, which let a reference recognize something large without holding it.

import sha256

pub type Digest = [u8; 32]

// The order of the words matters, and that of the members doesn't. Saved references hold digests,
// so this encoding has to stay as it is.
pub fn of(words: [Text], members: [Digest]) -> Digest {
  var message = List<u8>()
  message.put_le64(u64(words.size))
  for word in words {
    message.put_le64(u64(word.size))
    message.extend(word)
  }

  for member in members.sorted() { message.extend(member) }
  sha256.sha256(message)
}

expect of(["ab", "c"], []) != of(["a", "bc"], [])
expect of([], [[1; 32], [2; 32]]) == of([], [[2; 32], [1; 32]])
