warmup-1 A1=1 A2=3 B1=1 B2=2 B15=20 B27=46 C2=2 C7=3 C19=18
warmup-2 A3=3 A16=12 A22=9 B1=0 B2=3 B27=27 C2=3 C5=6 C8=15
warmup-3 A1=1 A3=5 A6=10 B1=1 B2=2 B12=11 B27=38 C2=2 C5=4 C8=6
gentle-1 A3=3 A8=15 A10=2 B2=2 B11=4 B14=8 B19=10 C2=3 C6=4 C19=3 C27=21
gentle-2 A1=0 A2=3 A11=18 A15=8 A27=16 B12=8 B15=10 B24=25 C2=2 C3=4 C7=7
gentle-3 A6=4 A10=6 A19=9 B2=2 B3=4 C1=0 C2=2 C8=8 C9=12 C12=8 C27=24
gentle-4 A1=1 A4=4 A22=16 B1=0 B2=3 B7=3 B15=9 B20=27 C9=0 C25=24
gentle-5 A2=3 A5=9 A14=18 A23=27 B5=0 B14=4 B20=8 C5=0 C10=10 C17=16 C22=15
gentle-6 A2=2 A3=5 A17=8 B5=6 B8=15 B11=15 B26=15 C15=4 C16=8
gentle-7 A1=1 A2=0 A3=5 A6=11 A7=10 B4=0 B17=16 C6=0 C10=8 C15=12 C20=16
gentle-8 A1=1 A2=0 A21=34 B1=1 B2=2 B18=1 C2=2 C9=10 C11=8 C19=22 C22=16
gentle-9 A10=0 A19=20 B2=3 B3=3 B22=16 B27=31 C1=1 C2=3 C3=3 C14=12 C19=13
gentle-10 A1=1 A11=15 A27=35 B1=0 B3=5 B8=6 B11=8 B18=10 C1=1 C2=2 C26=20
gentle-11 A2=3 A7=8 A21=24 A26=30 B1=1 B2=2 B6=1 B20=16 B25=37 C1=1 C2=2 C20=14
gentle-12 A8=0 A23=27 B2=3 B3=3 B8=12 B14=6 B18=11 B20=18 C1=0 C2=3 C4=0 C16=4
tricky-1 A5=6 A8=9 A15=12 A21=13 A26=21 B4=4 C3=0 C4=5 C10=13
tricky-2 A2=3 A13=4 A17=24 A19=3 B3=3 B19=3 B26=36 C17=16
tricky-3 A5=6 A9=15 A11=10 A24=20 B2=3 B9=10 C9=10 C20=21
tricky-4 A9=11 A24=18 B1=0 B2=3 B18=8 B20=18 C7=4
tricky-5 A5=6 A8=15 A15=14 B5=0 B17=14 B18=19 C4=0 C16=16
tricky-6 A5=2 A8=4 B1=1 B4=3 B8=9 B18=6 B21=6 C3=4 C16=8 C18=16
tricky-7 A10=10 A20=22 B3=3 B5=9 B24=17 C11=15 C23=24
tricky-8 A3=0 A11=9 A21=15 B8=12 B19=8 B23=18 C2=0 C5=6 C8=12 C23=18
tricky-9 A1=1 A12=10 A21=15 A23=0 B8=8 B13=8 C8=10 C21=0
tricky-10 A2=2 A6=1 A21=15 B1=1 B2=3 B14=12 C1=0 C10=1 C26=28
tricky-11 A2=0 A9=10 A14=8 A16=20 B8=9 B9=7 B17=12 B22=16 C1=1 C25=18 C27=22
tricky-12 A4=0 A14=12 A16=8 A25=20 B2=2 B8=10 B10=16 B15=0 B17=22 C12=11
fiendish-1 A17=20 A22=16 A27=36 B6=7 B8=6 C3=4 C24=10
fiendish-2 A7=9 A8=15 B2=0 B11=9 B23=36 C17=18
fiendish-3 A24=16 B3=0 B4=3 B21=12 B26=30 C1=0 C3=4 C22=28
fiendish-4 A4=5 B3=3 B6=1 B11=10 B19=10 C2=3 C18=3 C24=9
fiendish-5 A17=1 B9=10 B13=10 B20=16 B22=18 C1=0 C4=6 C8=6
fiendish-6 A10=1 A19=17 B20=12 C5=9 C9=9 C13=17
fiendish-7 A3=5 A13=0 B9=8 C6=4 C8=12 C13=8 C24=16
fiendish-8 A2=1 A19=18 B7=3 B21=11 C1=1 C23=20 C25=17 C26=22
fiendish-9 A1=1 A2=0 B15=12 B16=15 B20=20 C6=0 C21=18
fiendish-10 A1=0 A3=3 A10=9 B6=3 B12=3 B19=12 B27=12 C8=12 C22=12
fiendish-11 A9=0 A27=26 B26=7 C1=0 C4=2 C5=2 C6=8 C27=26
fiendish-12 A6=8 B9=12 C2=2 C4=6 C16=4 C19=20
