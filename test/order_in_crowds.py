#!/usr/bin/env python3
"""Has a crowd of editors ask for control faster than the built server can answer them."""
import random

from harness import (
    CROWD,
    Editor,
    allow_connections,
    latecomer_goes_behind_a_crowd,
    let_time_pass,
    new_onlooker,
    place_told,
    running_server,
)

WAVES = 4


def control_passes_wave_by_wave(seed):
    """Draws waves of editors, new and already connected. Nobody may get ahead of an earlier wave."""
    draw = random.Random(seed)
    onlooker = new_onlooker()
    connected = [new_onlooker() for _ in range(100)]
    draw.shuffle(connected)
    waves = []
    for _ in range(WAVES):
        share_of_newcomers = draw.choice([0, 0.5, 1])
        wave = []
        for _ in range(draw.choice([1, 20, CROWD])):
            is_newcomer = draw.random() < share_of_newcomers or not connected
            wave.append(Editor() if is_newcomer else connected.pop())
            wave[-1].send("request")
        waves.append(wave)
        let_time_pass(onlooker)

    line = []
    for number, wave in enumerate(waves):
        by_place = {place_told(editor): editor for editor in wave}
        places = list(range(len(line), len(line) + len(wave)))
        assert sorted(by_place) == places, f"with seed {seed}, wave {number} was overtaken"
        line += [by_place[place] for place in places]

    for editor, next_editor in zip(line, line[1:]):
        editor.close()
        next_editor.expect("granted")


allow_connections((WAVES + 1) * CROWD)
for seed in range(5):
    with running_server():
        control_passes_wave_by_wave(seed)
with running_server():
    latecomer_goes_behind_a_crowd(new_onlooker(), first_place=0)
