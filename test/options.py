"""Options that the scripts share. Each names the workers from first to last, counting from 1."""


def leaving(first, last):
    return [f"--leave={worker}=1" for worker in range(first, last + 1)]


def exempting(first, last):
    return [f"--exempt={worker}" for worker in range(first, last + 1)]
