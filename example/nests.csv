nest,line,distance_m,exclude
P1-1,P1,2.6,
P1-2,P1,12.9,
P1-3,P1,4.8,
P1-4,P1,6.2,
P1-5,P1,4.5,
P1-6,P1,12.9,
P1-7,P1,5.8,
P1-8,P1,5.1,
P1-9,P1,6.3,
P1-10,P1,2.2,
P1-11,P1,24.5,
P1-12,P1,6.1,
P1-13,P1,10.7,
P1-14,P1,12.1,
P1-15,P1,10.5,
P1-16,P1,8.0,
P1-17,P1,1.2,
P1-18,P1,17.3,giant squirrel nest
P1-19,P1,16.2,
P1-20,P1,15.8,
P1-21,P1,3.0,
P1-22,P1,1.2,
P1-23,P1,11.8,
P2-1,P2,11.1,
P2-2,P2,2.9,
P2-3,P2,8.2,
P2-4,P2,0.3,
P2-5,P2,1.1,
P2-6,P2,15.1,
P2-7,P2,8.9,
P2-8,P2,12.7,
P2-9,P2,8.4,
P2-10,P2,4.5,
P2-11,P2,2.1,
P2-12,P2,0.5,
P3-1,P3,20.2,
P3-2,P3,1.2,
P3-3,P3,12.1,
P3-4,P3,6.8,
P3-5,P3,9.7,
P3-6,P3,22.5,
P3-7,P3,6.1,
P3-8,P3,8.2,
P3-9,P3,0.0,
P3-10,P3,11.4,
P3-11,P3,7.2,
P3-12,P3,12.0,
P3-13,P3,1.5,
P4-1,P4,4.9,
P4-2,P4,9.7,
P4-3,P4,0.8,
P4-4,P4,1.9,
P4-5,P4,22.9,
P4-6,P4,14.5,
P4-7,P4,12.5,
P4-8,P4,14.1,
P4-9,P4,13.4,
P5-1,P5,0.9,
P5-2,P5,7.4,
P5-3,P5,2.5,
P5-3,P5,2.5,
P5-4,P5,0.7,
P5-5,P5,6.3,
P5-6,P5,3.7,
P5-7,P5,4.7,
P5-8,P5,7.3,
P5-9,P5,4.0,
P5-10,P5,4.0,
P6-1,P6,31.7,
P6-2,P6,2.9,
P6-3,P6,11.7,
P6-4,P6,10.5,
P6-5,P6,13.6,
P6-6,P6,29.2,
P6-7,P6,21.3,
P6-8,P6,2.1,
P6-9,P6,9.0,
P6-10,P6,1.5,
P6-11,P6,10.6,
P6-12,P6,1.3,
P6-13,P6,4.5,
P7-1,P7,11.5,
P7-2,P7,1.1,
P7-3,P7,4.5,
P7-4,P7,4.3,
P7-5,P7,19.4,
P7-6,P7,11.8,
P8-1,P8,3.8,
P8-2,P8,8.3,
P8-3,P8,7.3,
P8-4,P8,18.3,
P8-5,P8,7.4,
P8-6,P8,2.9,
L1-1,L1,6.2,
L1-2,L1,3.3,
L1-3,L1,37.3,
L1-4,L1,9.3,
L1-5,L1,1.7,
L1-6,L1,23.4,
L1-7,L1,1.2,
L1-8,L1,27.9,
L1-9,L1,10.3,
L1-10,L1,7.1,
L1-11,L1,10.8,
L1-12,L1,21.4,
L1-13,L1,9.8,
L1-14,L1,4.5,
L1-15,L1,27.3,
L1-16,L1,10.7,
L1-17,L1,9.2,
L1-18,L1,8.0,
L2-1,L2,9.6,
L2-2,L2,6.0,
L2-3,L2,11.7,
L2-4,L2,3.5,
L2-5,L2,39.6,
L2-6,L2,7.8,
L2-7,L2,6.9,
L2-8,L2,4.5,
L2-9,L2,12.8,
L2-10,L2,4.1,
L3-1,L3,,
L3-2,L3,0.6,
L3-3,L3,19.7,
L3-4,L3,12.5,
L3-5,L3,3.0,
L3-6,L3,0.7,
L3-7,L3,11.3,
L3-8,L3,13.0,
L3-9,L3,1.6,
L3-10,L3,13.0,
L3-11,L3,5.9,
L3-12,L3,0.0,
L3-13,L3,23.5,
L4-1,L4,7.0,
L4-2,L4,13.6,
L4-3,L4,18.3,
L4-4,L4,24.7,
L4-5,L4,17.7,
L4-6,L4,23.0,
L4-7,L4,13.2,
L4-8,L4,12.8,
L4-9,L4,14.8,
L4-10,L4,10.4,
L5-1,L5,10.4,
L5-2,L5,0.7,
L5-3,L5,15.5,
L5-4,L5,16.9,
L5-5,L5,30.7,
L5-6,L5,5.7,
L5-7,L5,15.6,
L6-1,L6,2.9,
L6-2,L6,23.0,
L6-3,L6,20.7,
L6-4,L6,0.4,
L6-5,L6,10.1,
L6-6,L6,5.5,
L6-7,L6,12.7,
L6-8,L6,0.9,
L6-9,L6,4.4,
L6-10,L6,9.1,
L6-11,L6,15.8,
L6-12,L6,28.5,
L7-1,L7,9.4,
L7-2,L7,6.4,
L7-3,L7,18.0,
L7-4,L7,20.2,
L7-5,L7,0.3,
L7-6,L7,10.0,
L7-7,L7,2.4,
L7-8,L7,10.3,
L7-9,L7,9.0,
L7-10,L7,4.9,
L7-11,L7,9.2,
L8-1,L8,10.4,
L8-2,L8,1.5,
L8-3,L8,9.0,
L8-4,L8,11.5,
L8-5,L8,3.7,
L8-6,L8,3.5,
L8-7,L8,15.1,
L8-8,L8,12.3,
H1-1,H1,11.6,
H1-2,H1,8.7,
H1-3,H1,8.7,
H1-4,H1,5.4,
H3-1,H3,9.9,
H3-2,H3,12.3,
H4-1,H4,16.1,
H4-2,H4,4.9,
H4-3,H4,9.0,
H4-4,H4,2.7,
