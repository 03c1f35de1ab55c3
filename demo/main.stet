// Three customers share a cache of 100 MB, and one of them is noisy.

import fairmap { FairMap }

// An owner is a customer's name, a key is a file's name, and a value is where the file is kept.
type Cache = FairMap<Text, Text, Text>

fn upload(edit cache: Cache, customer: Str, file: Str, megabytes: Int, importance: Int = 0) {
  Console.print("{customer} stores {file} ({megabytes} MB)")
  match cache.insert(customer, file, "{customer}/{file}", weight: megabytes, importance) {
    :stored(evicted, _) => for gone in evicted { Console.print("  evicted {gone.entry.value}") }
    :refused(reason, _) => Console.print("  refused: {reason}")
  }
}

fn main() {
  var cache = Cache.new(budget: 100)
  cache.set_owner("shop", share: 40, guarantee: 20)
  cache.set_owner("blog", share: 30)
  cache.set_owner("crawler", share: 30)

  Console.print("-- Idle space is free to use.")
  upload(edit cache, "blog", "posts", 20)
  upload(edit cache, "crawler", "index", 20)
  upload(edit cache, "crawler", "sitemap", 20, importance: 5)
  upload(edit cache, "crawler", "page-1", 20)
  upload(edit cache, "crawler", "page-2", 20)
  _ = cache.pin("crawler", "index")

  Console.print("-- Once it's full, a noisy customer only pushes out its own files.")
  upload(edit cache, "crawler", "page-3", 20)
  upload(edit cache, "crawler", "archive", 70)

  Console.print("-- Borrowed space is given back, least important first.")
  upload(edit cache, "shop", "catalog", 40)

  Console.print("-- {cache.used} of {cache.budget} MB are in use.")
  for customer in cache.owners().sorted() {
    if cache.usage(customer) is some(usage) {
      Console.print("{customer} holds {usage.used} MB, with a share of {usage.share}")
    }
  }
}
