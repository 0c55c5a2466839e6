#!/usr/bin/env python3
"""Files an archive under a map as large as Pakistan's, redraws the map, and checks every visit.

The first run is killed partway, and the second is interrupted. At the end a fifth of the visits are
settled, by a run that's killed as it saves and one that finishes. To try another number of visits,
pass it as the argument.
"""
import glob
import json
import os
import random
import signal
import subprocess
import sys
import time

VISITS = int(sys.argv[1]) if len(sys.argv) > 1 else 5000
SIDE = 216  # villages along each side of the country, for 46,656 in all
VILLAGE = 0.04  # degrees
CORNERS = 8  # on each side of a village
COMMAND = [os.environ["PROGRAM"], "visits", "map.geojson"]


def lon_lat(x, y):
    return [round(66 + x * VILLAGE, 7), round(25 + y * VILLAGE, 7)]


def square(properties, x, y, side, corners):
    steps = [side * i / corners for i in range(corners)]
    ring = (
        [lon_lat(x + s, y) for s in steps]
        + [lon_lat(x + side, y + s) for s in steps]
        + [lon_lat(x + side - s, y + side) for s in steps]
        + [lon_lat(x, y + side - s) for s in steps]
    )
    geometry = {"type": "Polygon", "coordinates": [ring + ring[:1]]}
    return json.dumps({"type": "Feature", "properties": properties, "geometry": geometry})


def place(x, y, district_side):
    return f"D{x // district_side}-{y // district_side}", f"V{x}-{y}"


def map_name(x, y):
    """The villages in every other row have a slash in their names."""
    return f"V{x}/{y}" if y % 2 else f"V{x}-{y}"


def draw_map(district_side):
    features = []
    for x in range(SIDE):
        for y in range(SIDE):
            district, village = place(x, y, district_side)[0], map_name(x, y)
            features.append(square({"district": district, "village": village}, x, y, 1, CORNERS))
            if x % district_side == y % district_side == 0:
                features.append(square({"district": district}, x, y, district_side, 1000))
    with open("map.geojson", "w") as file:
        file.write('{"features": [' + ",".join(features) + "]}")


def add_visit(name, x, y, is_on_border):
    lon, lat = lon_lat(x + (0 if is_on_border else 0.5), y + 0.5)
    readings = [{"lat": lat + i * 1e-5, "lon": lon, "accuracy_m": 5 + i} for i in range(4)]
    readings.append({"lat": lat + 1, "lon": lon, "accuracy_m": 1})
    path = f"visits/Old/V{name % 50}/{name}"
    os.makedirs(path)
    with open(f"{path}/visit.json", "w") as file:
        json.dump({"area_acres": 2.5, "readings": readings}, file)


def run_and_check(district_side, options=()):
    started = time.time()
    result = subprocess.run([*COMMAND, *options], capture_output=True, text=True)
    print(f"{time.time() - started:.1f} s: {result.stdout.splitlines()[-1]}")
    has_flags = any(flagged for _, _, _, flagged in visits)
    assert (result.returncode, result.stderr) == (int(has_flags), ""), result.stderr
    expected = {
        "visits/{}/{}/{}".format(*(("Old", f"V{name % 50}") if flagged else place(x, y, district_side)), name)
        for name, x, y, flagged in visits
    }
    assert set(glob.glob("visits/*/*/*")) == expected
    assert set(glob.glob("visits/*/*")) == {os.path.dirname(path) for path in expected}
    total = result.stdout.splitlines()[-3].split()
    assert total[1] == total[4] == f"{VISITS * 2.5:.4f}" and total[2] == total[3], total


def stop_partway(how):
    """Returns the exit code and the output of a run that gets the signal as it begins to move."""
    before = set(os.listdir("visits"))
    process = subprocess.Popen(COMMAND, stdout=subprocess.PIPE, text=True)
    while process.poll() is None and set(os.listdir("visits")) <= before:
        time.sleep(0.001)
    process.send_signal(how)
    output = process.communicate()[0]
    assert len(glob.glob("visits/*/*/*/visit.json")) == VISITS
    return process.returncode, output


def write_sheet(district_side):
    """Rules on every fifth visit, which takes in the flagged ones. Returns the first one's path."""
    paths = {int(os.path.basename(path)): path for path in glob.glob("visits/*/*/*")}
    with open("sheet.csv", "w") as file:
        file.write("district,village,visit,right_district,right_village,checked_by\n")
        for name, x, y, _ in visits[::5]:
            district, folder = place(x, y, district_side)
            village = map_name(x, y) if name % 2 else folder
            cells = [*paths[name].split("/")[1:], district, village, "Asma"]
            file.write(",".join(cells) + "\n")
    return paths[0]


def kill_while_saving(first_visit):
    before = set(glob.glob("visits/*/*/*"))
    process = subprocess.Popen([*COMMAND, "--settle", "sheet.csv"], stdout=subprocess.DEVNULL)
    while process.poll() is None and not os.path.exists(f"{first_visit}/ruling.json"):
        time.sleep(0.001)
    process.kill()
    assert process.wait() == -signal.SIGKILL
    saved = glob.glob("visits/*/*/*/ruling.json")
    assert 0 < len(saved) < len(visits[::5]) and set(glob.glob("visits/*/*/*")) == before
    for path in saved:
        with open(path) as file:
            assert json.load(file)["checked_by"] == "Asma"


random.seed(1)
visits = [(n, random.randrange(SIDE), random.randrange(SIDE), n % 100 == 0) for n in range(VISITS)]
for visit in visits:
    add_visit(*visit)

draw_map(district_side=18)
assert stop_partway(signal.SIGKILL) == (-signal.SIGKILL, "")
code, output = stop_partway(signal.SIGINT)
assert code == -signal.SIGINT and "the run was stopped" in output, code
run_and_check(district_side=18)

draw_map(district_side=24)
run_and_check(district_side=24)
run_and_check(district_side=24)

kill_while_saving(write_sheet(district_side=24))
visits = [(name, x, y, False) for name, x, y, _ in visits]
run_and_check(district_side=24, options=["--settle", "sheet.csv"])
assert not glob.glob("visits/*/*/*/.*")
run_and_check(district_side=24)
