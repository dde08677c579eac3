"""Packs codes as weather centers do, for the scripts in test/ and bench/.

Each packer takes a list of codes, and returns section 5 from its template number on and the data.
"""
import random
import struct

from make_samples import section


def digits(numbers, width):
    return "".join(map(f"{{:0{width}b}}".format, numbers)) if width else ""


def padded(bits):
    return int(bits + "0" * (-len(bits) % 8) or "0", 2).to_bytes((len(bits) + 7) // 8, "big")


def simple(codes, width):
    return struct.pack(">HfHHBB", 0, 0, 0, 0, width, 0), padded(digits(codes, width))


def grouped(codes, order):
    """Complex packing, with differences of this order unless it's 0. A missing value is None."""
    steps = [code for code in codes if code is not None]
    missing, firsts = int(len(steps) < len(codes)), steps[:order]
    for _ in range(order):
        steps = [after - before for before, after in zip(steps, steps[1:])]
    least = min(steps) if order else 0
    stored = iter([0] * order + [step - least for step in steps])
    numbers = [None if code is None else next(stored) for code in codes]
    reference_bits = (max(steps) - least + missing).bit_length()

    rng, groups, values, at = random.Random(order), [], [], 0
    while at < len(numbers):
        group = numbers[at:at + rng.randint(4, 67)]
        at += len(group)
        present = [number for number in group if number is not None] or [2**reference_bits - 1]
        low, high = min(present), max(present)
        width = 0 if len(set(group)) == 1 else (high - low + missing).bit_length()
        values.append(digits((2**width - 1 if n is None else n - low for n in group), width))
        groups.append((low, width, max(len(group) - 4, 0)))

    template = struct.pack(">HfHHBBBB8xIBBIBIB", 3 if order else 2, 0, 0, 0, reference_bits, 0, 1,
                           missing, len(groups), 0, 6, 4, 1, len(group), 6)
    lists = [digits(column, bits) for column, bits in zip(zip(*groups), [reference_bits, 6, 6])]
    if order:
        template += bytes([order, 5])
        lists.insert(0, digits(firsts + [abs(least) | (least < 0) << 39], 40))
    return template, b"".join(map(padded, lists + ["".join(values)]))


def ccsds(codes, width, block_size=32, interval=128):
    """CCSDS with preprocessing."""
    option_bits, highest = (max(width, 8) - 1).bit_length(), 2**width - 1
    codes = codes + codes[-1:] * (-len(codes) % block_size)

    def mapped(predicted, code):
        error, room = abs(code - predicted), min(predicted, highest - predicted)
        return room + error if error > room else 2 * error - (code < predicted)

    samples, bits = [0, *map(mapped, codes, codes[1:])], []
    for at in range(0, len(codes), block_size):
        reference = codes[at:at + (at % (block_size * interval) == 0)]
        block = samples[at + len(reference):at + block_size]
        low = (sum(block) // (2 * block_size)).bit_length()
        if not any(block):
            bits += ["0" * (option_bits + 1), digits(reference, width), "1"]
        elif low + 2 < width and low + 2 < 2**option_bits:
            bits += [digits([low + 1], option_bits), digits(reference, width)]
            bits.append("".join("0" * (sample >> low) + "1" for sample in block))
            bits.append(digits((sample % 2**low for sample in block), low))
        else:
            bits += ["1" * option_bits, digits(reference + block, width)]

    template = struct.pack(">HfHHBBBBH", 42, 0, 0, 0, width, 0, 14, block_size, interval)
    return template, padded("".join(bits))


def repacked(message, packing):
    """Gives a message of one field another packing of as many values."""
    sections, at = {}, 16
    while at < len(message) - 4:
        size, number = struct.unpack_from(">IB", message, at)
        sections[number] = message[at:at + size]
        at += size
    sections[5] = section(5, sections[5][5:9] + packing[0])
    sections[7] = section(7, packing[1])
    body = b"".join(sections.values())
    return message[:8] + struct.pack(">Q", len(body) + 20) + body + b"7777"
