lace-3828d53 A3=2 A7=3 A16=0 A22=4 A24=5 A25=8 A26=15 B12=4 B15=0 B27=16 C5=3 C8=1
lace-6da023d A1=1 A3=2 A6=2 A7=5 A25=12 B1=1 B2=1 B4=3 B12=5 B27=10 C5=2 C7=2 C10=0 C19=12
lace-42366e5 A1=1 A2=3 A26=27 B2=0 B15=12 B27=31 C1=0 C2=2 C7=8 C8=10 C19=24
lace-3017a5a A6=0 A16=5 A22=2 B2=0 B4=2 B5=3 B8=3 B11=3 B12=2 B14=9 B15=10 B27=8 C19=10
lace-5c0f9cd A1=1 A3=4 A6=4 A24=5 A25=14 B9=0 B12=3 B15=9 C7=0 C10=2 C21=14 C23=24
lace-10240d7 A1=1 A3=4 A16=12 A22=10 A25=12 B12=0 B15=6 B27=14 C5=2 C7=12
lace-28e7767 A1=1 A3=3 A4=0 A6=0 B9=0 B15=8 B16=0 B20=5 C10=7 C26=5
lace-39bb45d A1=0 A2=3 A3=5 A16=15 B2=0 B12=17 B15=18 B27=20 C2=0 C8=12 C19=26
lace-1d173ba A3=0 A24=16 A25=16 A26=6 B12=3 B15=3 B17=16 B27=18 C1=1 C2=2 C5=2 C13=4 C14=6 C19=9
lace-155ed3d A6=3 B2=0 B15=4 B25=28 C1=0 C2=2 C4=4 C5=4 C7=8 C8=6 C16=8 C21=24
lace-645b813 A6=9 A7=6 A16=0 A22=27 B1=1 B2=1 B12=10 B15=8 B27=10 C5=6 C8=6 C19=5
lace-28642fd A1=1 A3=4 A7=9 A16=22 A22=20 B1=0 B2=2 B12=16 B27=12 C8=10
lace-5285ebb A1=0 A2=3 A6=8 A26=6 B1=1 B2=2 B3=4 B4=5 B15=5 B27=9 C7=0 C19=0 C27=33
lace-1de2f99 A1=1 A3=2 A6=1 A7=3 A10=1 A25=5 B9=0 B15=3 B21=0 C3=0 C4=0 C6=4 C8=0
lace-7f96bb9 A1=1 A22=22 B1=0 B2=2 B4=4 B12=12 B27=36 C2=2 C5=6 C7=8 C8=10 C19=12
lace-1fb5c71 A1=1 A2=3 A3=3 B1=1 B2=2 B4=6 B12=18 B27=30 C5=6 C7=11
lace-58ac2cb A1=1 A2=3 A6=3 A16=4 B1=1 B2=2 B4=2 B12=10 B27=11 C2=0 C5=4 C19=12
lace-71f1db7 A3=3 A7=3 A16=6 B1=1 B2=2 B12=12 B27=21 C2=3 C5=9 C8=9
lace-19873ce A3=0 A22=16 B1=0 B2=3 B4=0 B12=12 B15=12 B27=12 C2=3 C7=3 C8=12 C19=9
lace-2777fe7 A1=1 A3=5 A6=11 A7=11 A16=16 A22=36 B12=13 B27=17 C8=0 C10=13
lace-57c4e42 A3=0 A7=0 A16=2 A22=2 A24=1 A25=3 A26=10 B1=0 B2=0 B12=2 B15=1 B27=2 C5=0 C10=0 C19=6
lace-239baba A3=0 A16=14 A25=23 B2=0 B8=9 B12=4 B15=12 B27=16 C1=1 C2=3 C5=0 C8=12
lace-127c26d A3=0 A6=4 A7=7 A10=13 A25=7 B1=1 B2=1 B27=20 C10=3 C19=7
lace-4626bad A1=0 A2=3 A3=2 A6=0 A10=4 A24=2 B12=0 B15=6 B20=16 B26=16 C8=0 C10=5 C19=6
lace-3dbeab1 A3=0 A6=7 A16=10 A22=12 B12=6 B27=27 C5=6 C8=9 C19=3
lace-269af62 A7=0 A16=13 A25=22 A26=14 B12=0 B15=0 B27=18 C4=7 C5=3 C10=11 C19=11
lace-47e8883 A1=1 A2=0 A3=1 A6=0 A24=0 A25=2 B9=0 B10=4 B12=2 B15=2 B16=0 B26=0 C10=2 C19=3 C24=4 C26=0
lace-16c14a9 A3=3 A7=5 A16=5 A22=1 A26=3 B12=3 B27=8 C5=0 C7=0 C8=0 C10=0 C17=18
lace-2353b33 A8=6 A21=2 A23=0 A26=6 B27=2 C2=0 C3=3 C7=3 C21=3 C24=0 C27=0
lace-77f022f A6=1 A7=0 A10=2 A14=3 A24=1 B1=0 B2=2 B6=4 B15=0 C10=0 C20=2 C21=0 C23=3
lace-50121c3 A3=0 A7=3 A16=0 A22=4 A26=3 B2=0 B12=3 B15=3 B16=3 B27=3 C5=0 C10=4 C19=0 C21=2
lace-1978737 A10=2 A16=0 A22=0 A25=0 A26=0 B2=0 B12=2 B15=0 B16=0 B25=1 B27=0 C5=0 C8=2 C10=0 C17=2 C19=0 C26=4
lace-79ef776 A11=0 A14=3 A24=2 A25=0 A26=2 B12=0 B15=0 B27=4 C1=0 C2=2 C3=0 C5=4
lace-7d40ad0 A25=0 A26=12 B12=0 B23=2 B27=3 C1=0 C2=0 C3=2 C7=2 C10=2 C18=2 C19=2 C21=2
lace-62796d6 A7=0 A21=3 A25=6 A26=0 A27=6 B4=3 B15=0 B23=0 B27=8 C1=1 C2=1 C5=1 C19=1
lace-4fe7dc6 A14=2 A16=0 A23=4 A27=6 B2=0 B8=2 B11=2 B15=0 C11=1 C14=1 C23=2 C24=4
lace-506d4a3 A5=1 A6=0 A8=0 A10=0 A12=0 A14=0 A15=0 A16=0 A17=0 A18=0 A19=0 A21=0 A22=0 A23=0 A24=0 A25=0 A26=0 A27=0 B1=0 B12=0 B15=0 B16=0 B21=0 B24=0 B25=1 B26=0 B27=0 C5=0 C7=0 C8=0 C10=0 C11=0 C14=0 C16=0 C17=0 C18=0 C19=0 C20=0 C21=0 C26=0 C27=0
lace-6a67ca3 A5=0 A6=0 A7=0 A8=0 A10=0 A12=0 A14=0 A15=0 A16=0 A17=0 A18=0 A19=0 A21=0 A22=0 A23=0 A24=0 A25=0 A26=0 A27=0 B1=0 B12=0 B15=0 B16=0 B21=0 B24=0 B25=1 B27=0 C5=0 C7=0 C8=0 C10=0 C11=0 C14=0 C16=0 C17=0 C18=0 C19=0 C20=0 C21=0 C23=0 C25=0 C26=0 C27=0
lace-4033ca3 A6=0 A7=0 A10=0 A11=0 A12=0 A14=0 A16=0 A17=0 A18=0 A19=0 A22=0 A23=0 A24=0 A25=0 A26=0 A27=0 B12=0 B15=0 B16=0 B21=0 B24=1 B25=0 B27=0 C8=0 C10=0 C11=0 C12=0 C14=0 C15=0 C16=0 C17=0 C18=0 C19=0 C23=0 C24=0 C26=0 C27=0
lace-43f20ca A3=0 A7=0 A16=4 A22=8 A24=8 A25=8 A26=2 B2=0 B12=2 B15=0 B16=2 B27=4 C5=0 C8=0 C10=3 C19=6 C21=6
lace-3c218f2 A3=0 A7=0 A16=4 A22=4 A24=4 A25=4 A26=4 B2=0 B12=2 B15=2 B27=3 C5=0 C8=0 C10=6 C19=6 C21=2
lace-61e08ca A3=0 A7=0 A16=3 A22=6 A24=2 A25=6 A26=2 B1=0 B2=0 B12=2 B15=0 B16=2 B27=6 C5=0 C10=2 C19=4 C21=2
