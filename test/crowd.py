"""The crowded photo that README.md times."""
import math

WIDTH, HEIGHT = 4000, 3000


def oval(x, y):
    angles = [step * math.tau / 24 for step in range(24)]
    return [(round(x + 260 * math.cos(angle)), round(y + 340 * math.sin(angle))) for angle in angles]


# Sixty ovals of 24 corners, each 520 by 680, in six rows of ten that overlap their neighbors.
OVALS = [oval(300 + at % 10 * 375, 360 + at // 10 * 455) for at in range(60)]
