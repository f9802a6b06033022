// Saves for the scripts to put in the browser's storage.

export const storedSave = `localStorage["use-up-the-bad-luck"]`;

// Plum's faces in order, on the trifles of week 1.
const trifles = "toast crossword fern jar tea egg socks".split(" ");
export const saveOf = (turns) => JSON.stringify({
  week: 1,
  moves: Array.from({ length: turns }, (_, turn) => (
    { errand: trifles[turn % trifles.length], throw: { plum: turn % 6 + 1 } }
  )),
});

// It has a move that can't be read after the good ones.
export const damagedSaveOf = (turns) => saveOf(turns).replace("]", ",null]");
