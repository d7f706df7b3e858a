#!/usr/bin/env node
// Looks for the tape in a screenshot of the first park, since a page test can't read what's drawn.
import assert from "node:assert/strict";
import { execFileSync } from "node:child_process";
import { readFileSync, rmSync } from "node:fs";
import { inflateSync } from "node:zlib";

const screenshot = "tmp/screenshots/tape.png";

// Takes the screenshot, and returns each word on sign 1 with its place in it.
function photograph() {
  const steps = `tab = open_tab("/"); tab.set_reduced_motion(true); wait(1s); tab.screenshot("tape");
    words = css("#writing-1 .word text");
    boxes = tab.bounding_boxes(words).map(it => [it.x, it.y, it.width, it.height]);
    [tab.texts(words).join(" "), boxes.map(it => it.map(n => n.to_fixed(0)).join(",")).join(" ")]`;
  rmSync(screenshot, { force: true });
  const args = ["eval", "site/src/app.stet", "--json", "--for", "5m", steps.replaceAll("\n", "")];
  const report = JSON.parse(execFileSync("stet", args, { encoding: "utf8" }));
  const [texts, boxes] = JSON.parse(report.lines[0].cases[0].results[0]).map((it) => it.split(" "));
  return texts.map((text, at) => ({ text, box: boxes[at].split(",").map(Number) }));
}

// Returns a function from a point to its red, green and blue. It reads only what Chromium writes.
function readPng(file) {
  const [width, height] = [file.readUInt32BE(16), file.readUInt32BE(20)];
  assert.deepEqual([...file.subarray(24, 29)], [8, 2, 0, 0, 0], "the screenshot isn't plain RGB");
  const chunks = [];
  for (let at = 8; at < file.length; at += 12 + file.readUInt32BE(at)) {
    const body = file.subarray(at + 8, at + 8 + file.readUInt32BE(at));
    if (file.toString("latin1", at + 4, at + 8) === "IDAT") chunks.push(body);
  }

  // Each row begins by saying how its bytes were predicted from those to the left and above.
  const bytes = inflateSync(Buffer.concat(chunks));
  const stride = 1 + 3 * width;
  const byte = (x, y) => (x < 0 || y < 0 ? 0 : bytes[y * stride + 1 + x]);
  for (let y = 0; y < height; y++) {
    for (let x = 0; x < 3 * width; x++) {
      const [left, up, corner] = [byte(x - 3, y), byte(x, y - 1), byte(x - 3, y - 1)];
      const error = (guess) => Math.abs(left + up - corner - guess);
      const paeth = [left, up, corner].reduce((best, it) => (error(it) < error(best) ? it : best));
      bytes[y * stride + 1 + x] += [0, left, up, (left + up) >> 1, paeth][bytes[y * stride]];
    }
  }

  return (x, y) => [0, 1, 2].map((channel) => byte(3 * x + channel, y));
}

const words = photograph();
const colorAt = readPng(readFileSync(screenshot));

function share({ box: [left, top, width, height] }, matches) {
  let count = 0;
  for (let y = top; y < top + height; y++) {
    for (let x = left; x < left + width; x++) if (matches(colorAt(x, y))) count++;
  }

  return count / (width * height);
}

const isRed = ([red, green, blue]) => red > 160 && green < 80 && blue < 80;
const isWhite = (color) => Math.min(...color) > 220;
const wordsWhere = (fits) => words.filter(fits).map((word) => word.text).join(" ");

// Tape fills all that a word's letters leave of its box. A ribbon may cross any word's.
assert.equal(wordsWhere((word) => share(word, isRed) > 0.4), "ADJACENT LETTER");
assert.equal(wordsWhere((word) => share(word, isRed) < 0.05), "SIGNS MUST NEVER USE THE E");
assert.equal(wordsWhere((word) => share(word, isWhite) < 0.05), "", "tape hides a word's letters");
