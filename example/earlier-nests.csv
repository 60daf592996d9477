nest,line,distance_m,exclude
P1-1,P1,15.0,
P1-2,P1,11.2,
P1-3,P1,11.9,
P1-4,P1,3.1,
P1-5,P1,3.1,
P1-6,P1,22.8,
P1-7,P1,1.9,
P1-8,P1,0.5,
P1-9,P1,8.8,
P1-10,P1,13.5,
P1-11,P1,0.4,
P1-12,P1,7.1,
P1-13,P1,11.7,
P1-14,P1,4.4,
P1-15,P1,5.3,
P1-16,P1,16.0,
P1-17,P1,18.1,
P1-18,P1,19.5,
P1-19,P1,2.9,
P1-20,P1,2.1,
P1-21,P1,3.8,
P1-22,P1,0.8,
P1-23,P1,16.0,
P2-1,P2,2.9,
P2-2,P2,9.0,
P2-3,P2,10.2,
P2-4,P2,4.8,
P2-5,P2,24.2,
P2-6,P2,6.0,
P2-7,P2,26.4,
P2-8,P2,17.0,
P2-9,P2,13.2,
P2-10,P2,26.4,
P2-11,P2,9.6,
P2-12,P2,3.9,
P3-1,P3,5.5,
P3-2,P3,6.3,
P3-3,P3,12.5,
P3-4,P3,2.8,
P3-5,P3,7.1,
P3-6,P3,7.3,
P3-7,P3,11.8,
P3-8,P3,0.5,
P3-9,P3,9.4,
P3-10,P3,12.8,
P3-11,P3,22.4,
P3-12,P3,13.1,
P4-1,P4,25.1,
P4-2,P4,22.8,
P4-3,P4,28.9,
P4-4,P4,3.4,
P4-5,P4,6.3,
P4-6,P4,19.9,
P5-1,P5,12.9,
P5-2,P5,8.8,
P5-3,P5,1.9,
P5-4,P5,8.1,
P6-1,P6,13.7,
P6-2,P6,0.9,
P6-3,P6,4.2,
P6-4,P6,22.1,
P6-5,P6,28.9,
P6-6,P6,18.3,
P6-7,P6,11.4,
P6-8,P6,5.8,
P6-9,P6,3.7,
P6-10,P6,5.6,
P6-11,P6,19.8,
P6-12,P6,2.5,
P6-13,P6,2.6,
P6-14,P6,2.7,
P6-15,P6,2.4,
P7-1,P7,10.5,
P7-2,P7,24.7,
P7-3,P7,22.9,
P7-4,P7,43.3,
P7-5,P7,1.5,
P7-6,P7,1.8,
P8-1,P8,2.5,
P8-2,P8,1.8,
P8-3,P8,4.0,
P8-4,P8,11.6,
P8-5,P8,5.4,
P8-6,P8,4.5,
P8-7,P8,23.3,
L1-1,L1,13.8,
L1-2,L1,32.5,
L1-3,L1,10.9,
L1-4,L1,8.2,
L1-5,L1,16.4,
L1-6,L1,4.2,
L1-7,L1,11.7,
L1-8,L1,14.8,
L1-9,L1,18.1,
L1-10,L1,7.1,
L1-11,L1,15.5,
L1-12,L1,6.1,
L1-13,L1,20.3,
L1-14,L1,9.4,
L1-15,L1,0.9,
L1-16,L1,11.8,
L1-17,L1,16.8,
L1-18,L1,2.4,
L2-1,L2,0.6,
L2-2,L2,15.9,
L2-3,L2,9.4,
L2-4,L2,19.2,
L2-5,L2,2.4,
L2-6,L2,3.3,
L2-7,L2,3.6,
L2-8,L2,10.9,
L2-9,L2,11.3,
L3-1,L3,11.8,
L3-2,L3,6.1,
L3-3,L3,22.1,
L3-4,L3,4.9,
L3-5,L3,0.7,
L3-6,L3,16.1,
L3-7,L3,32.2,
L3-8,L3,0.1,
L3-9,L3,15.5,
L3-10,L3,10.3,
L4-1,L4,8.0,
L4-2,L4,9.1,
L4-3,L4,12.8,
L4-4,L4,13.8,
L4-5,L4,4.2,
L4-6,L4,12.9,
L4-7,L4,0.5,
L4-8,L4,3.2,
L5-1,L5,9.6,
L5-2,L5,3.7,
L5-3,L5,9.2,
L6-1,L6,9.8,
L6-2,L6,5.7,
L6-3,L6,13.8,
L6-4,L6,2.1,
L6-5,L6,6.1,
L6-6,L6,5.5,
L6-7,L6,11.3,
L6-8,L6,7.5,
L6-9,L6,13.0,
L6-10,L6,5.2,
L6-11,L6,6.7,
L6-12,L6,10.5,
L7-1,L7,11.5,
L7-2,L7,10.1,
L7-3,L7,1.1,
L7-4,L7,7.0,
L7-5,L7,9.0,
L7-6,L7,1.7,
L7-7,L7,9.3,
L7-8,L7,25.0,
L7-9,L7,4.6,
L7-10,L7,10.3,
L7-11,L7,7.1,
L7-12,L7,18.8,
L7-13,L7,4.5,
L7-14,L7,12.1,
L8-1,L8,8.5,
L8-2,L8,3.0,
L8-3,L8,10.7,
L8-4,L8,8.3,
L8-5,L8,12.0,
L8-6,L8,12.6,
L8-7,L8,6.9,
L8-8,L8,7.2,
L8-9,L8,3.9,
H1-1,H1,1.0,
H1-2,H1,30.1,
H1-3,H1,28.2,
H1-4,H1,31.4,
H1-5,H1,13.7,
H1-6,H1,8.9,
H1-7,H1,4.4,
H1-8,H1,0.7,
H1-9,H1,26.6,
H1-10,H1,8.8,
H1-11,H1,14.5,
H1-12,H1,3.1,
H1-13,H1,12.4,
H1-14,H1,0.7,
H1-15,H1,5.2,
H1-16,H1,9.8,
H1-17,H1,6.1,
H1-18,H1,1.6,
H1-19,H1,4.0,
H1-20,H1,17.7,
H1-21,H1,12.3,
H1-22,H1,26.5,
H1-23,H1,13.7,
H2-1,H2,10.8,
H2-2,H2,23.1,
H2-3,H2,1.9,
H3-1,H3,10.4,
H3-2,H3,8.9,
H3-3,H3,14.6,
H3-4,H3,28.4,
H3-5,H3,17.1,
H3-6,H3,9.7,
H3-7,H3,8.3,
H3-8,H3,0.4,
H3-9,H3,27.8,
H4-1,H4,3.5,
H4-2,H4,5.5,
H4-3,H4,7.4,
H4-4,H4,25.2,
H4-5,H4,5.6,
H4-6,H4,11.8,
H4-7,H4,21.8,
H4-8,H4,22.4,
H5-1,H5,0.8,
