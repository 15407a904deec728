#!/usr/bin/env node
// Looks at the page's pixels with forced colors on. A thing can be seen if hiding it changes enough
// of them by a contrast of 3 to 1, and two states can be told apart if they differ by as much.
import assert from "node:assert/strict";
import { withTab } from "./support/chromium.mjs";

const leastContrast = 3;
const leastPixels = 8;
const faults = [];

async function open(tab, scheme, level, board) {
  const features = { "forced-colors": "active", "prefers-color-scheme": scheme, "prefers-reduced-motion": "reduce" };
  await tab.send("Emulation.setEmulatedMedia", {
    features: Object.entries(features).map(([name, value]) => ({ name, value })),
  });
  await tab.send("Emulation.setDeviceMetricsOverride", { width: 1400, height: 1900, deviceScaleFactor: 1, mobile: false });

  // Any of the site's files will do to reach its storage before the game does.
  await tab.visit("/icon.svg", "body");
  await tab.run((level, board) => {
    localStorage.clear();
    localStorage["seesaws.level"] = JSON.stringify(level);
    localStorage["seesaws.drafts"] = JSON.stringify({ boards: { [level]: board } });
  }, level, board);
  await tab.visit("/", ".field");
}

async function press(tab, ...names) {
  for (const name of names) {
    await tab.run(async name => {
      const controls = [...document.querySelectorAll("button, label")];
      controls.find(it => (it.ariaLabel ?? it.textContent) === name).click();
      await new Promise(requestAnimationFrame);
      document.activeElement.blur();
    }, name);
  }
}

const count = (tab, selector) => tab.run(it => document.querySelectorAll(it).length, selector);

// Changes each match for a moment, and counts the pixels round it that change. A style or a class
// is added to those that it has, and any other attribute is replaced.
async function changedPixels(tab, selector, name, value) {
  const picture = async () => {
    await tab.run(() => document.getAnimations().forEach(animation => animation.finish()));
    return (await tab.send("Page.captureScreenshot")).data;
  };

  const before = await picture();
  const boxes = await tab.run((selector, name, value) => {
    const matches = [...document.querySelectorAll(selector)];
    const boxes = matches.map(it => it.getBoundingClientRect().toJSON());
    const set = (it, text) => name === "style" ? it.style.cssText = text : it.setAttribute(name, text);
    const old = matches.map(it => it.getAttribute(name) ?? "");
    const isAdded = name === "style" || name === "class";
    matches.forEach((it, at) => set(it, isAdded ? `${old[at]} ${value}` : value));
    window.putBack = () => matches.forEach((it, at) => set(it, old[at]));
    return boxes;
  }, selector, name, value);

  const after = await picture();
  await tab.run(() => putBack());
  return tab.run(async (pictures, boxes, leastContrast) => {
    const pens = await Promise.all(pictures.map(async picture => {
      const bitmap = await createImageBitmap(new Blob([Uint8Array.from(atob(picture), it => it.charCodeAt(0))]));
      const pen = new OffscreenCanvas(bitmap.width, bitmap.height).getContext("2d");
      pen.drawImage(bitmap, 0, 0);
      return pen;
    }));

    const linear = byte => byte <= 10 ? byte / 3294.6 : ((byte / 255 + 0.055) / 1.055) ** 2.4;
    return boxes.map(({ x, y, width, height }) => {
      const images = pens.map(pen => pen.getImageData(x - 2, y - 2, width + 5, height + 5).data);
      let changed = 0;
      for (let at = 0; at < images[0].length; at += 4) {
        const [a, b] = images.map(it =>
          0.05 + 0.2126 * linear(it[at]) + 0.7152 * linear(it[at + 1]) + 0.0722 * linear(it[at + 2]));
        if (Math.max(a / b, b / a) >= leastContrast) changed += 1;
      }

      return changed;
    });
  }, [before, after], boxes, leastContrast);
}

async function expectChange(tab, fault, selector, name, value) {
  const changes = await changedPixels(tab, selector, name, value);
  assert(changes.length > 0, `nothing matches ${selector}`);
  const faint = changes.filter(pixels => pixels < leastPixels).length;
  if (faint > 0) faults.push(`${faint} of ${changes.length} "${selector}" ${fault}`);
}

const expectSeen = (tab, selector) => expectChange(tab, "can't be seen", selector, "style", "opacity: 0");

const expectUnlike = (tab, selector, name, value) =>
  expectChange(tab, `look as they would with ${name}="${value}"`, selector, name, value);

async function checkStickyFingers(tab, scheme) {
  await open(tab, scheme, "jam-four", "12 34 / 13 24");
  await press(tab, "Go", "Pause", "Peg in row 3, lane 2");
  const tiles = { ".tile:not(.unsorted, .jammed)": 5, ".tile.unsorted": 4, ".tile.jammed": 7 };
  for (const [selector, total] of Object.entries({ ".peg[aria-label*='row 3']": 4, ...tiles, ".tile i": 64 })) {
    assert.equal(await count(tab, selector), total, selector);
    await expectSeen(tab, selector);
  }

  await expectUnlike(tab, ".peg[aria-pressed=true]", "aria-pressed", "false");
}

// Between them, these scenes draw every kind of piece, figure and tile, in each of its states.
async function checkEveryPiece(tab, scheme) {
  const pieces = [".peg", ".row-number", ".plank", ".pan", ".marble", ".marble text", ".lane-number", ".legend"];
  const figures = [".count text", ".mark text", ".preview text", ".key b"];
  for (const [level, board, tile, lanes] of [
    ["jam-four", "12 34 / 13 24 / / 12", "H L L L: spoiled by a jam", 4],
    ["jam-eight", "13 24 57 68 / 15 26 37 48 / / 12 34 56 78 / 35 46", "H L L L L L L L: spoiled by a jam", 8],
    ["cleaning", "14 / 23 / / 12 / 13 / 34 / 24 / 23", null, 4],
  ]) {
    await open(tab, scheme, level, board);
    await press(tab, "Inspect", "Peg in row 3, lane 2");
    for (const selector of [...pieces, ...figures.slice(0, tile ? 4 : 3)]) await expectSeen(tab, selector);
    await expectUnlike(tab, ".peg[aria-pressed=true]", "aria-pressed", "false");
    if (!tile) continue;

    await press(tab, "Go", tile, "Pause");
    await expectSeen(tab, ".stuck .blob");
    await expectSeen(tab, ".tile");
    await expectUnlike(tab, ".tile[aria-pressed=true]", "aria-pressed", "false");
    await expectUnlike(tab, ".tile:not(.unsorted, .jammed)", "class", "unsorted");
    await expectUnlike(tab, ".tile:not(.unsorted, .jammed)", "class", "jammed");
    await expectUnlike(tab, ".tile.unsorted", "class", "jammed");
    if (lanes > 5) continue;

    await expectSeen(tab, ".tile i");
    await expectUnlike(tab, ".tile i:not(.heavy)", "class", "heavy");
  }

  await press(tab, "Stumped? Peek at a par board");
  for (const selector of ["dialog .bridge", "dialog .lane"]) await expectSeen(tab, selector);
}

await withTab(async tab => {
  for (const scheme of ["light", "dark"]) {
    await checkStickyFingers(tab, scheme);
    await checkEveryPiece(tab, scheme);
    for (const fault of faults.splice(0)) {
      console.error(`In ${scheme} high contrast, ${fault}.`);
      process.exitCode = 1;
    }
  }
});
