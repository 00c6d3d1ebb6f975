"""The rides that the scripts open the page on."""


def long_ride():
    """Goes round the list until no unused word keeps her short of the Back Garden's branch, at 36°."""
    unused = open("site/src/words.txt").read().split()
    ride, angle, count = [], 0, None
    while count != len(ride):
        count = len(ride)
        for word in list(unused):
            angles = [angle]
            for letter in word:
                angles.append((6 if letter in "AEIOU" else -6) - angles[-1])
            if all(abs(each) < 36 for each in angles):
                unused.remove(word)
                ride.append(word)
                angle = angles[-1]
    return ride
