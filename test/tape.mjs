#!/usr/bin/env node
// Looks for the tape in a screenshot of the first park, since a page test can't read what's drawn.
import assert from "node:assert/strict";
import { photograph } from "./support/screenshots.mjs";

const { texts: answers, pictures: [colorAt] } = photograph(
  ["tape"],
  `tab = open_tab("/"); tab.set_reduced_motion(true); wait(1s); tab.screenshot("tape");
    words = css("#writing-1 .word text");
    boxes = tab.bounding_boxes(words).map(it => [it.x, it.y, it.width, it.height]);
    [tab.texts(words).join(" "), boxes.map(it => it.map(n => n.to_fixed(0)).join(",")).join(" ")]`,
);

// Each word on sign 1, with its place in the screenshot.
const [texts, boxes] = answers.map((it) => it.split(" "));
const words = texts.map((text, at) => ({ text, box: boxes[at].split(",").map(Number) }));

function share({ box: [left, top, width, height] }, matches) {
  let count = 0;
  for (let y = top; y < top + height; y++) {
    for (let x = left; x < left + width; x++) if (matches(colorAt(x, y))) count++;
  }

  return count / (width * height);
}

const isRed = ([red, green, blue]) => red > 160 && green < 80 && blue < 80;
const isWhite = (color) => Math.min(...color) > 220;
const wordsWhere = (fits) => words.filter(fits).map((word) => word.text).join(" ");

// Tape fills all that a word's letters leave of its box. A ribbon may cross any word's.
assert.equal(wordsWhere((word) => share(word, isRed) > 0.4), "ADJACENT LETTER");
assert.equal(wordsWhere((word) => share(word, isRed) < 0.05), "SIGNS MUST NEVER USE THE E");
assert.equal(wordsWhere((word) => share(word, isWhite) < 0.05), "", "tape hides a word's letters");
