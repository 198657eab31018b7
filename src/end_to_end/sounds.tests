// The `sounds` command.
import ../main { run }

with main

test "sounds breaks each word down" {
  expect run("sounds Ship cake") == 0 and Stdout.out == "ship: sh i p\ncake: k ai k\n"
}

test "sounds drops an apostrophe, and ends a word at other punctuation" {
  expect run("sounds tip-top \u{2018}Tis (queen) cake,sky") == 0
  expect Stdout.out
    == "tip: t i p\ntop: t o p\ntis: t i s\nqueen: qu ee n\ncake: k ai k\nsky: s k igh\n"
}

test "sounds shows the words that README.md says it gets wrong" {
  expect run("sounds he's we'll house") == 0
  expect Stdout.out == "hes: h e s\nwell: w e l\nhouse: h ow s e\n"
}

test "sounds names the word that it can't break down" {
  expect run("sounds cat r2d2") == 1 and Stdout.out == ""
  expect Log.lines == [`nextstory: "r2d2" can't be broken into the listed sounds`]
}
