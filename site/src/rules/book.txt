warmup-1 #####.#.###.##.#.#######.## A1 A2 B1 B2 B15 B27 C2 C7 C19
warmup-2 ##.##.#.#######.##.###.###. A3 A16 A22 B1 B2 B27 C2 C5 C8
warmup-3 ###########.##.#.##.#.##### A1 A3 A6 B1 B2 B12 B27 C2 C5 C8
gentle-1 ##.####.##...############.. A3 A8 A10 B2 B11 B14 B19 C2 C6 C19 C27
gentle-2 #######..#..###.##.#####.## A1 A2 A11 A15 A27 B12 B15 B24 C2 C3 C7
gentle-3 #.#.###.###.###.######.#.#. A6 A10 A19 B2 B3 C1 C2 C8 C9 C12 C27
gentle-4 #.##.#######.#.#####.#.###. A1 A4 A22 B1 B2 B7 B15 B20 C9 C25
gentle-5 ###..###.####.#.#.######..# A2 A5 A14 A23 B5 B14 B20 C5 C10 C17 C22
gentle-6 #.##..#########.#..#.###### A2 A3 A17 B5 B8 B11 B26 C15 C16
gentle-7 ####.###.####.#.#.#...##### A1 A2 A3 A6 A7 B4 B17 C6 C10 C15 C20
gentle-8 #.#.##.####.###.###...##### A1 A2 A21 B1 B2 B18 C2 C9 C11 C19 C22
gentle-9 ##.###.####.###.##.#.###### A10 A19 B2 B3 B22 B27 C1 C2 C3 C14 C19
gentle-10 #.#.######..############.#. A1 A11 A27 B1 B3 B8 B11 B18 C1 C2 C26
gentle-11 ##.###.#####.##.##.#####.## A2 A7 A21 A26 B1 B2 B6 B20 B25 C1 C2 C20
gentle-12 .####..#######...#.###.#### A8 A23 B2 B3 B8 B14 B18 B20 C1 C2 C4 C16
tricky-1 ##.###..###.#.#.#######.##. A5 A8 A15 A21 A26 B4 C3 C4 C10
tricky-2 ##.##.#.###.###.######..### A2 A13 A17 A19 B3 B19 B26 C17
tricky-3 #####...######.#.#.#.###### A5 A9 A11 A24 B2 B9 C9 C20
tricky-4 ###.#.#.#.#.##########.###. A9 A24 B1 B2 B18 B20 C7
tricky-5 ####.###..#.###########.#.# A5 A8 A15 B5 B17 B18 C4 C16
tricky-6 ##..#.###.#.###.###..#.#### A5 A8 B1 B4 B8 B18 B21 C3 C16 C18
tricky-7 ..########.##.####.#.###### A10 A20 B3 B5 B24 C11 C23
tricky-8 .##.#.#######.#.#.####.###. A3 A11 A21 B8 B19 B23 C2 C5 C8 C23
tricky-9 ##.##.#.#####.#.###...##### A1 A12 A21 A23 B8 B13 C8 C21
tricky-10 ####...###.#.#######.##.### A2 A6 A21 B1 B2 B14 C1 C10 C26
tricky-11 ##.###.##.#.###.##.#.###### A2 A9 A14 A16 B8 B9 B17 B22 C1 C25 C27
tricky-12 .#.#########.##..#.######.# A4 A14 A16 A25 B2 B8 B10 B15 B17 C12
fiendish-1 .#.####.#..#######..####.## A17 A22 A27 B6 B8 C3 C24
fiendish-2 ###.#.##....##########.###. A7 A8 B2 B11 B23 C17
fiendish-3 #.####.#####.####.#.##.###. A24 B3 B4 B21 B26 C1 C3 C22
fiendish-4 #...#####.##.##.####...#### A4 B3 B6 B11 B19 C2 C18 C24
fiendish-5 ..#.#########.##..#.#.##### A17 B9 B13 B20 B22 C1 C4 C8
fiendish-6 ##..#######.#.##.########.. A10 A19 B20 C5 C9 C13
fiendish-7 #.#.######.#.#####.#.###### A3 A13 B9 C6 C8 C13 C24
fiendish-8 #.###.#####.##.#.##.#.##### A2 A19 B7 B21 C1 C23 C25 C26
fiendish-9 ####.###.##.###.###...##### A1 A2 B15 B16 B20 C6 C21
fiendish-10 #.####..##.#.#####.###.###. A1 A3 A10 B6 B12 B19 B27 C8 C22
fiendish-11 .#.##########..#.##.#.##.## A9 A27 B26 C1 C4 C5 C6 C27
fiendish-12 #.#.##.####.#####.#.######. A6 B9 C2 C4 C16 C19
