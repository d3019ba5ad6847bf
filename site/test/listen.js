// What the listener hears. listen.py runs each of these on a fresh page.

const tests = {};

function expectEqual(what, actual, expected) {
  const [got, wanted] = [JSON.stringify(actual), JSON.stringify(expected)];
  if (got !== wanted) throw new Error(`${what}: got ${got}, expected ${wanted}`);
}

function expectWithin(what, actual, low, high) {
  if (!(low <= actual && actual <= high)) {
    throw new Error(`${what}: got ${actual}, expected ${low} to ${high}`);
  }
}

tests["the cave is silent until it's asked for sound, and then its leak is heard"] = async () => {
  const sound = await record(5, async (wait) => {
    await wait(3);
    await click("Turn the sound on");
  });
  expectEqual("the peak before", peak(clip(sound, 0, 3)), 0);
  expectWithin("the peak after", peak(clip(sound, 3, 2)), 0.06, 0.2);
};

for (const rate of [44100, 48000]) {
  tests[`a drop rings a hollow at the note that it shows, at ${rate} Hz`] = async () => {
    const sound = await record(6, () => press("ArrowDown Enter"), rate);

    // By now the sound of setting it down has gone, and only drops are ringing it.
    const struck = clip(sound, 4, 2);
    expectEqual("shown and heard", [texts("#cave .note"), noteHeard(struck)], [["D5"], "D5"]);
    expectWithin("the peak", peak(struck), 0.1, 0.8);
  };
}

tests["each stone that joins a hollow is heard to deepen it, down to the lowest note"] = async () => {
  const strikes = [];
  const sound = await record(20, async (wait) => {
    await click("Pause");
    await click("6");
    await press("ArrowDown ArrowLeft");
    for (let stones = 1; stones <= 4; stones++) {
      await press("Enter ArrowRight");
      strikes.push({ at: secondsPlayed, shown: texts("#cave .note").join() });
      await wait(5);
    }
  });
  const expected = ["A4", "G3", "E2", "E2"];
  expectEqual("shown", strikes.map(({ shown }) => shown), expected);
  expectEqual("heard", strikes.map(({ at }) => noteHeard(clip(sound, at, 1))), expected);
};

tests["each paring of a stone is heard at the note that its hollow then shows"] = async () => {
  const strikes = [];
  const sound = await record(15, async (wait) => {
    await click("Pause");
    await press("ArrowDown Enter ArrowRight Enter 4");
    await click("Pare");
    for (let parings = 1; parings <= 2; parings++) {
      await wait(5);
      await press("Enter");
      strikes.push({ at: secondsPlayed, shown: texts("#cave .note").join() });
    }
  });
  expectEqual("shown", strikes.map(({ shown }) => shown), ["G4", "A4"]);
  expectEqual("heard", strikes.map(({ at }) => noteHeard(clip(sound, at, 1))), ["G4", "A4"]);
};

// Stops the water, so that a test hears only what it sets down. A ledge's sound is a short click.
async function takeLedgeInStillCave(wait) {
  await click("Pause");
  await click("Turn the sound on");
  await press("ArrowDown 2");
  await wait(1);
}

tests["a strike itself is heard, at once and louder than its echo"] = async () => {
  let at;
  const sound = await record(3, async (wait) => {
    await takeLedgeInStillCave(wait);
    await press("Enter");
    at = secondsPlayed;
  });
  const [strike, echo] = [peak(clip(sound, at, 0.02)), peak(clip(sound, at + 0.1, 1))];
  expectWithin("the strike's peak", strike, 0.02, 0.2);
  expectWithin("the echo's share", echo / strike, 0.02, 0.5);
};

// An echo darkens as it fades, so a bright click dies away a little sooner than the page says.
function expectEcho(sound, at, seconds) {
  const heard = echoSeconds(clip(sound, at + 0.1, seconds + 0.5));
  expectWithin(`the ${seconds} s echo`, heard, 0.8 * seconds, seconds);
}

tests["each cavern echoes for as long as it says, growing or shrinking"] = async () => {
  const strikes = [];
  const sound = await record(32, async (wait) => {
    await takeLedgeInStillCave(wait);
    for (const change of [null, ...Array(4).fill("Larger cavern"), "Start over"]) {
      if (change) await click(change);
      await press("Enter");
      const shown = parseFloat(texts("[aria-label=Cavern] small")[0]);
      strikes.push({ at: secondsPlayed, shown });
      await wait(shown + 1);
    }
  });
  expectEqual("shown", strikes.map(({ shown }) => shown), [1.6, 2.6, 4, 5.8, 8, 1.6]);
  for (const { at, shown } of strikes) expectEcho(sound, at, shown);
};

tests["a cavern that was sized before the sound came on has its own echo"] = async () => {
  let at;
  const sound = await record(7, async (wait) => {
    await click("Larger cavern");
    await click("Larger cavern");
    await takeLedgeInStillCave(wait);
    await press("Enter");
    at = secondsPlayed;
  }, 44100);
  expectEcho(sound, at, 4);
};

tests["a sound is louder in the ear on its own side"] = async () => {
  const times = [];
  const sound = await record(7, async (wait) => {
    await takeLedgeInStillCave(wait);
    for (const keys of ["ArrowLeft ArrowLeft", "ArrowRight ArrowRight", "ArrowRight ArrowRight"]) {
      await press(`${keys} Enter`);
      times.push(secondsPlayed);
      await wait(2);
    }
  });
  const [onLeft, inMiddle, onRight] = times.map((at) => {
    const { left, right } = clip(sound, at, 0.02);
    return Math.max(...left) / Math.max(...right);
  });
  expectWithin("left to right, on the left", onLeft, 2, 4);
  expectWithin("left to right, in the middle", inMiddle, 0.99, 1.01);
  expectWithin("left to right, on the right", onRight, 1 / 4, 1 / 2);
};

tests["half the volume is a quarter of the level, and none is silence"] = async () => {
  const times = [];
  const sound = await record(8, async (wait) => {
    await takeLedgeInStillCave(wait);
    for (const volume of [100, 50, 0]) {
      await setVolume(volume);
      await wait(1);
      await press("Enter");
      times.push(secondsPlayed);
      await wait(1);
    }
  });
  const [full, half, none] = times.map((at) => peak(clip(sound, at, 0.5)));
  expectWithin("at half", half / full, 0.24, 0.26);
  expectWithin("at none", none / full, 0, 0.0001);
};

tests["the drips keep an exact beat, though the page's timers are late"] = async () => {
  const sound = await record(8, () => click("Turn the sound on"));
  const times = onsets(sound, peak(sound) / 2);
  expectEqual("the number of drips", times.length, 8);
  times.slice(1).forEach((time, i) => expectWithin("a gap", time - times[i], 0.797, 0.803));
};

tests["a quick run on one hollow doesn't pile up"] = async () => {
  let first, last;
  const sound = await record(12, async (wait) => {
    await click("Pause");
    await setVolume(30);
    await click("6");
    await wait(1);
    await press("ArrowDown Enter");
    first = secondsPlayed;
    await wait(6);

    // At this rate a step is a whole number of A4's waves, so that the strikes would add up.
    for (let strikes = 0; strikes < 8; strikes++) {
      await press("Delete Enter");
      last = secondsPlayed;
      await wait(0.1);
    }
  }, 40960);
  const [alone, inRun] = [first, last].map((at) => peak(clip(sound, at, 0.5)));
  expectWithin("the last strike, beside one alone", inRun / alone, 0.5, 2.5);
};

tests["a hollow rings on when another with the same note is struck"] = async () => {
  let alone, paired;
  const sound = await record(8, async (wait) => {
    await click("Pause");
    await setVolume(30);
    await wait(1);
    await press("ArrowDown ArrowLeft ArrowLeft Enter");
    alone = secondsPlayed;
    await wait(5);
    await press("Delete Enter ArrowRight ArrowRight ArrowRight ArrowRight Enter");
    paired = secondsPlayed;
  });
  const inLeftEar = (at) => Math.max(...clip(sound, at + 0.2, 0.05).left);
  expectWithin("the left ear, beside one hollow alone", inLeftEar(paired) / inLeftEar(alone), 1, 2);
};

// The volume is low, so that the limiter does nothing.
tests["a hollow and any piece apart from it sound together as the sum of each alone"] = async () => {
  const others = [["Hollow", "1"], ["Hollow", "2"], ["Ledge", "Both"], ["Cup", "3"]];
  const times = [];
  const sound = await record(50, async (wait) => {
    async function strike([tool, form], there, back) {
      await click(tool);
      await click(form);
      await press(`${there} Enter Delete ${back}`);
    }

    await click("Pause");
    await setVolume(30);
    await press("ArrowDown");
    await wait(1);
    for (const other of others) {
      for (const struck of ["left", "right", "both"]) {
        if (struck !== "right") await strike(["Hollow", "1"], "ArrowLeft", "ArrowRight");
        if (struck !== "left") await strike(other, "ArrowRight", "ArrowLeft");
        times.push(secondsPlayed);
        await wait(4);
      }
    }
  }, 24000);
  for (const other of others) {
    const [first, second, both] = times.splice(0, 3).map((at) => clip(sound, at, 1));
    const [left, right] = ["left", "right"].map((ear) =>
      both[ear].map((sample, i) => sample - first[ear][i] - second[ear][i]),
    );
    expectWithin(`the difference, with ${other}`, peak({ left, right }) / peak(both), 0, 0.01);
  }
};

tests["the busiest cave is loud at full volume, but doesn't clip"] = async () => {
  const sound = await record(20, async () => {
    await setVolume(100);
    await click("Visit a grown cave");
    await click("The Rain Cathedral");
  });
  expectWithin("the peak", peak(sound), 0.5, 0.95);
};

tests["a chord of eight notes at full volume doesn't clip"] = async () => {
  const sound = await record(3, async (wait) => {
    await click("Pause");
    await setVolume(100);
    await click("1");
    await wait(1);

    // No time passes between these, and each sounds a new note. Only the limiter keeps them in.
    await press("ArrowDown Enter Enter Enter Enter Enter Enter ArrowRight Enter Enter");
  });
  expectWithin("the peak", peak(sound), 0.5, 1);
};

tests["the drips that fell while the sound was stopped don't all come at once"] = async () => {
  const sound = await record(8, async (wait, interrupt) => {
    await setVolume(30);
    await wait(4);
    await interrupt(10);
  });
  const [before, after] = [peak(clip(sound, 0, 4)), peak(clip(sound, 4, 4))];
  expectWithin("the peak after, beside the one before", after / before, 0.5, 2);
};

tests["nothing that's done while the sound is stopped makes it come back louder"] = async () => {
  const meanwhile = {
    waiting: () => {},
    building: () => press(Array(20).fill("2 Enter Delete 3 Enter Delete").join(" ")),
    "moving the volume": () => setVolume(20),
  };
  const times = {};
  const sound = await record(17, async (wait, interrupt) => {
    await setVolume(20);
    await click("Visit a grown cave");
    await click("The Music Box");
    await press("ArrowDown");
    await wait(8);
    for (const [name, act] of Object.entries(meanwhile)) {
      await interrupt(6, act);
      times[name] = secondsPlayed;
      await wait(2.5);
    }
  });
  for (const [name, at] of Object.entries(times)) {
    expectWithin(`after ${name}`, peak(clip(sound, at, 2.5)) / peak(clip(sound, 0, 8)), 0.5, 2);
  }
};

// Gives the ledge in row 3 under the leak this count, as if another tab had saved it.
async function growLedge(count) {
  const standing = [[{ column: 0, row: 3 }, { base: "ledge", count }]];
  const [key, newValue] = ["spires", JSON.stringify({ standing })];
  localStorage.setItem(key, newValue);
  window.dispatchEvent(new StorageEvent("storage", { key, newValue, storageArea: localStorage }));
  await drawn();
}

tests["a stalagmite crumbles with a patter that's softer than a ring"] = async () => {
  let rung;
  const sound = await record(6, async (wait) => {
    await click("Slower leak");
    await click("Slower leak");
    await press("ArrowDown 2 Enter");
    await growLedge(169);
    await wait(4);
    await click("Pause");
    await press("ArrowDown 1 Enter");
    rung = secondsPlayed;
  });

  // The first drop is heard to crumble it by 0.8 s, and the second to strike the bare ledge by 3.0 s.
  const [patter, echo, ring] = [0.84, 3.04, rung].map((at) => peak(clip(sound, at, 0.5)));
  expectWithin("the patter, beside a ledge's echo", patter / echo, 2, 20);
  expectWithin("the crumbling, beside a ring", peak(clip(sound, 0.7, 0.7)) / ring, 0.1, 0.7);
};
