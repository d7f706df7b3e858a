#!/usr/bin/env node
// In Odd One Out, sign 1's ribbons cross sign 2 on their way to sign 3. Sign 4's don't go near it,
// so sign 2 has to look the same whichever of the two is chosen.
import assert from "node:assert/strict";
import { photograph } from "./support/screenshots.mjs";

const { texts: boxes, pictures: [first, fourth] } = photograph(
  ["ribbons-1", "ribbons-4"],
  `tab = open_tab("/"); tab.set_reduced_motion(true); tab.click("Odd One Out");
    boxes = tab.bounding_boxes(css(".board .frame")).map(it => [it.x, it.y, it.width, it.height]);
    tab.hover(css("h1")); wait(1s); tab.screenshot("ribbons-1");
    tab.click("Sign 4"); tab.hover(css("h1")); wait(1s); tab.screenshot("ribbons-4");
    boxes.map(it => it.map(n => n.to_fixed(0)).join(","))`,
);

// How many of a board's pixels differ, leaving out its blurred rim.
function changesOn(number) {
  const [left, top, width, height] = boxes[number - 1].split(",").map(Number);
  let count = 0;
  for (let y = top + 3; y < top + height - 3; y++) {
    for (let x = left + 3; x < left + width - 3; x++) {
      const other = fourth(x, y);
      if (first(x, y).some((level, channel) => Math.abs(level - other[channel]) > 40)) count++;
    }
  }

  return count;
}

assert.equal(changesOn(2), 0, "a ribbon shows on a board that it isn't tied to");
assert.ok(changesOn(1) > 200, "no ribbon shows on the board that it starts from");
