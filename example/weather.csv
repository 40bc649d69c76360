community,date,mean_c
Cape Tern,2023-07-01,2.6
Cape Tern,2023-07-02,4.3
Cape Tern,2023-07-03,3.2
Cape Tern,2023-07-04,0.9
Cape Tern,2023-07-05,1.3
Cape Tern,2023-07-06,2.5
Cape Tern,2023-07-07,4.5
Cape Tern,2023-07-08,2.3
Cape Tern,2023-07-09,0.4
Cape Tern,2023-07-10,2.2
Cape Tern,2023-07-11,3.3
Cape Tern,2023-07-12,5.9
Cape Tern,2023-07-13,7.1
Cape Tern,2023-07-14,6.3
Cape Tern,2023-07-15,5.4
Cape Tern,2023-07-16,9.3
Cape Tern,2023-07-17,7.8
Cape Tern,2023-07-18,5.9
Cape Tern,2023-07-19,3.8
Cape Tern,2023-07-20,4.0
Cape Tern,2023-07-21,4.4
Cape Tern,2023-07-22,3.8
Cape Tern,2023-07-23,3.9
Cape Tern,2023-07-24,4.4
Cape Tern,2023-07-25,5.6
Cape Tern,2023-07-26,7.1
Cape Tern,2023-07-27,6.9
Cape Tern,2023-07-28,3.6
Cape Tern,2023-07-29,4.9
Cape Tern,2023-07-30,2.6
Cape Tern,2023-07-31,2.8
Cape Tern,2023-08-01,0.8
Cape Tern,2023-08-02,1.6
Cape Tern,2023-08-03,0.9
Cape Tern,2023-08-04,2.0
Cape Tern,2023-08-05,7.6
Cape Tern,2023-08-06,6.9
Cape Tern,2023-08-07,7.7
Cape Tern,2023-08-08,4.9
Cape Tern,2023-08-09,4.3
Cape Tern,2023-08-10,5.3
Cape Tern,2023-08-11,4.9
Cape Tern,2023-08-12,5.3
Cape Tern,2023-08-13,5.2
Cape Tern,2023-08-14,3.3
Cape Tern,2023-08-15,4.3
Cape Tern,2023-08-16,2.8
Cape Tern,2023-08-17,5.9
Cape Tern,2023-08-18,4.6
Cape Tern,2023-08-19,5.4
Cape Tern,2023-08-20,5.0
Cape Tern,2023-08-21,6.1
Cape Tern,2023-08-22,4.5
Cape Tern,2023-08-23,5.7
Cape Tern,2023-08-24,4.9
Cape Tern,2023-08-25,6.5
Cape Tern,2023-08-26,6.7
Cape Tern,2023-08-27,6.0
Cape Tern,2023-08-28,3.9
Cape Tern,2023-08-29,4.7
Cape Tern,2023-08-30,4.9
Cape Tern,2023-08-31,7.0
Cape Tern,2023-09-01,5.2
Cape Tern,2023-09-02,5.3
Cape Tern,2023-09-03,5.3
Cape Tern,2023-09-04,4.9
Cape Tern,2023-09-05,4.4
Cape Tern,2023-09-06,3.9
Cape Tern,2023-09-07,2.0
Cape Tern,2023-09-08,-0.2
Cape Tern,2023-09-09,-1.0
Cape Tern,2023-09-10,0.1
Cape Tern,2023-09-11,2.7
Cape Tern,2023-09-12,3.7
Cape Tern,2023-09-13,4.6
Cape Tern,2023-09-14,4.8
Cape Tern,2023-09-15,4.8
Cape Tern,2023-09-16,3.8
Cape Tern,2023-09-17,4.0
Cape Tern,2023-09-18,6.1
Cape Tern,2023-09-19,3.7
Cape Tern,2023-09-20,1.0
Cape Tern,2023-09-21,4.0
Cape Tern,2023-09-22,2.9
Cape Tern,2023-09-23,3.5
Cape Tern,2023-09-24,3.7
Cape Tern,2023-09-25,-0.2
Cape Tern,2023-09-26,3.8
Cape Tern,2023-09-27,5.7
Cape Tern,2023-09-28,3.9
Cape Tern,2023-09-29,3.6
Cape Tern,2023-09-30,2.0
Cape Tern,2023-10-01,-1.5
Cape Tern,2023-10-02,-2.7
Cape Tern,2023-10-03,-2.7
Cape Tern,2023-10-04,-1.2
Cape Tern,2023-10-05,-0.9
Cape Tern,2023-10-06,-2.1
Cape Tern,2023-10-07,-0.3
Cape Tern,2023-10-08,-3.6
Cape Tern,2023-10-09,-2.8
Cape Tern,2023-10-10,-1.6
Cape Tern,2023-10-11,-3.7
Cape Tern,2023-10-12,-8.9
Cape Tern,2023-10-13,-11.2
Cape Tern,2023-10-14,-10.5
Cape Tern,2023-10-15,-9.3
Cape Tern,2023-10-16,-6.0
Cape Tern,2023-10-17,-9.4
Cape Tern,2023-10-18,-9.8
Cape Tern,2023-10-19,-8.7
Cape Tern,2023-10-20,-9.7
Cape Tern,2023-10-21,-16.0
Cape Tern,2023-10-22,-13.4
Cape Tern,2023-10-23,-7.8
Cape Tern,2023-10-24,-6.4
Cape Tern,2023-10-25,-10.1
Cape Tern,2023-10-26,-12.0
Cape Tern,2023-10-27,-11.9
Cape Tern,2023-10-28,-6.2
Cape Tern,2023-10-29,-6.4
Cape Tern,2023-10-30,-7.8
Cape Tern,2023-10-31,-5.4
Cape Tern,2023-11-01,-7.7
Cape Tern,2023-11-02,-4.5
Cape Tern,2023-11-03,-8.7
Cape Tern,2023-11-04,-11.6
Cape Tern,2023-11-05,-10.8
Cape Tern,2023-11-06,-8.4
Cape Tern,2023-11-07,-8.5
Cape Tern,2023-11-08,-9.6
Cape Tern,2023-11-09,-16.4
Cape Tern,2023-11-10,-18.9
Cape Tern,2023-11-11,-20.7
Cape Tern,2023-11-12,-22.0
Cape Tern,2023-11-13,-19.9
Cape Tern,2023-11-14,-21.0
Cape Tern,2023-11-15,-18.7
Cape Tern,2023-11-16,-18.9
Cape Tern,2023-11-17,-20.3
Cape Tern,2023-11-18,-20.2
Cape Tern,2023-11-19,-19.3
Cape Tern,2023-11-20,-17.3
Cape Tern,2023-11-21,-19.7
Cape Tern,2023-11-22,-21.0
Cape Tern,2023-11-23,-25.5
Cape Tern,2023-11-24,-20.3
Cape Tern,2023-11-25,-16.6
Cape Tern,2023-11-26,-18.5
Cape Tern,2023-11-27,-21.1
Cape Tern,2023-11-28,-25.5
Cape Tern,2023-11-29,-24.9
Cape Tern,2023-11-30,-24.3
Cape Tern,2023-12-01,-17.7
Cape Tern,2023-12-02,-18.5
Cape Tern,2023-12-03,-22.4
Cape Tern,2023-12-04,-30.8
Cape Tern,2023-12-05,-25.5
Cape Tern,2023-12-06,-25.1
Cape Tern,2023-12-07,-30.6
Cape Tern,2023-12-08,-29.3
Cape Tern,2023-12-09,-34.1
Cape Tern,2023-12-10,-21.6
Cape Tern,2023-12-11,-19.2
Cape Tern,2023-12-12,-19.1
Cape Tern,2023-12-13,-21.4
Cape Tern,2023-12-14,-29.9
Cape Tern,2023-12-15,-30.1
Cape Tern,2023-12-16,-35.0
Cape Tern,2023-12-17,-31.8
Cape Tern,2023-12-18,-38.5
Cape Tern,2023-12-19,-39.8
Cape Tern,2023-12-20,-33.7
Cape Tern,2023-12-21,-27.4
Cape Tern,2023-12-22,-31.9
Cape Tern,2023-12-23,-36.8
Cape Tern,2023-12-24,-32.6
Cape Tern,2023-12-25,-29.3
Cape Tern,2023-12-26,-33.0
Cape Tern,2023-12-27,-35.0
Cape Tern,2023-12-28,-36.6
Cape Tern,2023-12-29,-39.7
Cape Tern,2023-12-30,-40.4
Cape Tern,2023-12-31,-34.3
Cape Tern,2024-01-01,-31.5
Cape Tern,2024-01-02,-24.4
Cape Tern,2024-01-03,-26.2
Cape Tern,2024-01-04,-27.9
Cape Tern,2024-01-05,-32.2
Cape Tern,2024-01-06,-32.7
Cape Tern,2024-01-07,-37.3
Cape Tern,2024-01-08,-42.6
Cape Tern,2024-01-09,-38.2
Cape Tern,2024-01-10,-32.0
Cape Tern,2024-01-11,-29.2
Cape Tern,2024-01-12,-25.2
Cape Tern,2024-01-13,-25.9
Cape Tern,2024-01-14,-29.9
Cape Tern,2024-01-15,-30.2
Cape Tern,2024-01-16,-32.2
Cape Tern,2024-01-17,-36.4
Cape Tern,2024-01-18,-41.8
Cape Tern,2024-01-19,-45.5
Cape Tern,2024-01-20,-43.1
Cape Tern,2024-01-21,-40.6
Cape Tern,2024-01-22,-40.9
Cape Tern,2024-01-23,-34.3
Cape Tern,2024-01-24,-33.5
Cape Tern,2024-01-25,-31.4
Cape Tern,2024-01-26,-27.4
Cape Tern,2024-01-27,-31.6
Cape Tern,2024-01-28,-39.1
Cape Tern,2024-01-29,-35.3
Cape Tern,2024-01-30,-37.4
Cape Tern,2024-01-31,-31.9
Cape Tern,2024-02-01,-31.0
Cape Tern,2024-02-02,-27.8
Cape Tern,2024-02-03,-26.2
Cape Tern,2024-02-04,-35.1
Cape Tern,2024-02-05,-32.1
Cape Tern,2024-02-06,-34.8
Cape Tern,2024-02-07,-37.2
Cape Tern,2024-02-08,-37.9
Cape Tern,2024-02-09,-34.2
Cape Tern,2024-02-10,-30.7
Cape Tern,2024-02-11,-27.5
Cape Tern,2024-02-12,-34.5
Cape Tern,2024-02-13,-36.2
Cape Tern,2024-02-14,-44.0
Cape Tern,2024-02-15,-42.0
Cape Tern,2024-02-16,-37.9
Cape Tern,2024-02-17,-39.5
Cape Tern,2024-02-18,-37.1
Cape Tern,2024-02-19,-35.3
Cape Tern,2024-02-20,-31.0
Cape Tern,2024-02-21,-34.0
Cape Tern,2024-02-22,-36.4
Cape Tern,2024-02-23,-38.1
Cape Tern,2024-02-24,-30.6
Cape Tern,2024-02-25,-26.8
Cape Tern,2024-02-26,-28.1
Cape Tern,2024-02-27,-27.8
Cape Tern,2024-02-28,-28.0
Cape Tern,2024-02-29,-27.8
Cape Tern,2024-03-01,-29.0
Cape Tern,2024-03-02,-30.3
Cape Tern,2024-03-03,-34.5
Cape Tern,2024-03-04,-35.8
Cape Tern,2024-03-05,-28.8
Cape Tern,2024-03-06,-27.1
Cape Tern,2024-03-07,-27.2
Cape Tern,2024-03-08,-28.3
Cape Tern,2024-03-09,-28.1
Cape Tern,2024-03-10,-27.0
Cape Tern,2024-03-11,-29.4
Cape Tern,2024-03-12,-28.4
Cape Tern,2024-03-13,-27.5
Cape Tern,2024-03-14,-29.9
Cape Tern,2024-03-15,-32.0
Cape Tern,2024-03-16,-34.2
Cape Tern,2024-03-17,-36.2
Cape Tern,2024-03-18,-31.3
Cape Tern,2024-03-19,-37.9
Cape Tern,2024-03-20,-36.4
Cape Tern,2024-03-21,-36.2
Cape Tern,2024-03-22,-36.0
Cape Tern,2024-03-23,-33.4
Cape Tern,2024-03-24,-28.1
Cape Tern,2024-03-25,-27.1
Cape Tern,2024-03-26,-27.0
Cape Tern,2024-03-27,-28.3
Cape Tern,2024-03-28,-27.8
Cape Tern,2024-03-29,-24.0
Cape Tern,2024-03-30,-25.1
Cape Tern,2024-03-31,-28.2
Cape Tern,2024-04-01,-30.9
Cape Tern,2024-04-02,-32.5
Cape Tern,2024-04-03,-34.6
Cape Tern,2024-04-04,-28.6
Cape Tern,2024-04-05,-26.1
Cape Tern,2024-04-06,-25.7
Cape Tern,2024-04-07,-20.4
Cape Tern,2024-04-08,-22.3
Cape Tern,2024-04-09,-19.7
Cape Tern,2024-04-10,-17.3
Cape Tern,2024-04-11,-22.3
Cape Tern,2024-04-12,-26.1
Cape Tern,2024-04-13,-27.3
Cape Tern,2024-04-14,-22.9
Cape Tern,2024-04-15,-18.3
Cape Tern,2024-04-16,-21.7
Cape Tern,2024-04-17,-17.9
Cape Tern,2024-04-18,-18.8
Cape Tern,2024-04-19,-19.5
Cape Tern,2024-04-20,-20.4
Cape Tern,2024-04-21,-20.5
Cape Tern,2024-04-22,-24.5
Cape Tern,2024-04-23,-25.4
Cape Tern,2024-04-24,-26.6
Cape Tern,2024-04-25,-22.9
Cape Tern,2024-04-26,-15.7
Cape Tern,2024-04-27,-8.2
Cape Tern,2024-04-28,-10.2
Cape Tern,2024-04-29,-15.4
Cape Tern,2024-04-30,-16.0
Cape Tern,2024-05-01,-17.8
Cape Tern,2024-05-02,-11.7
Cape Tern,2024-05-03,-10.4
Cape Tern,2024-05-04,-12.6
Cape Tern,2024-05-05,-10.0
Cape Tern,2024-05-06,-9.0
Cape Tern,2024-05-07,-13.4
Cape Tern,2024-05-08,-14.1
Cape Tern,2024-05-09,-14.0
Cape Tern,2024-05-10,-13.1
Cape Tern,2024-05-11,-12.1
Cape Tern,2024-05-12,-12.4
Cape Tern,2024-05-13,-11.2
Cape Tern,2024-05-14,-12.1
Cape Tern,2024-05-15,-13.5
Cape Tern,2024-05-16,-8.9
Cape Tern,2024-05-17,-7.8
Cape Tern,2024-05-18,-6.8
Cape Tern,2024-05-19,-10.5
Cape Tern,2024-05-20,-10.1
Cape Tern,2024-05-21,-7.6
Cape Tern,2024-05-22,-10.2
Cape Tern,2024-05-23,-6.9
Cape Tern,2024-05-24,-7.5
Cape Tern,2024-05-25,-6.3
Cape Tern,2024-05-26,-6.3
Cape Tern,2024-05-27,-5.6
Cape Tern,2024-05-28,-2.8
Cape Tern,2024-05-29,-4.0
Cape Tern,2024-05-30,-0.8
Cape Tern,2024-05-31,-3.0
Cape Tern,2024-06-01,-5.0
Cape Tern,2024-06-02,-3.2
Cape Tern,2024-06-03,-5.3
Cape Tern,2024-06-04,-5.5
Cape Tern,2024-06-05,-3.1
Cape Tern,2024-06-06,-0.5
Cape Tern,2024-06-07,-4.3
Cape Tern,2024-06-08,-2.8
Cape Tern,2024-06-09,1.1
Cape Tern,2024-06-10,2.9
Cape Tern,2024-06-11,1.7
Cape Tern,2024-06-12,0.0
Cape Tern,2024-06-13,-0.7
Cape Tern,2024-06-14,-2.8
Cape Tern,2024-06-15,-2.7
Cape Tern,2024-06-16,-2.5
Cape Tern,2024-06-17,-2.2
Cape Tern,2024-06-18,0.5
Cape Tern,2024-06-19,0.1
Cape Tern,2024-06-20,-2.3
Cape Tern,2024-06-21,0.3
Cape Tern,2024-06-22,-1.4
Cape Tern,2024-06-23,-1.6
Cape Tern,2024-06-24,-1.2
Cape Tern,2024-06-25,-1.2
Cape Tern,2024-06-26,-2.3
Cape Tern,2024-06-27,-1.8
Cape Tern,2024-06-28,2.8
Cape Tern,2024-06-29,1.7
Cape Tern,2024-06-30,1.6
Cape Tern,2024-07-01,5.9
Cape Tern,2024-07-02,7.2
Cape Tern,2024-07-03,8.3
Cape Tern,2024-07-04,4.6
Cape Tern,2024-07-05,3.5
Cape Tern,2024-07-06,4.2
Cape Tern,2024-07-07,5.5
Cape Tern,2024-07-08,7.8
Cape Tern,2024-07-09,8.3
Cape Tern,2024-07-10,7.6
Cape Tern,2024-07-11,7.5
Cape Tern,2024-07-12,7.0
Cape Tern,2024-07-13,7.4
Cape Tern,2024-07-14,8.4
Cape Tern,2024-07-15,7.5
Cape Tern,2024-07-16,6.2
Cape Tern,2024-07-17,5.0
Cape Tern,2024-07-18,7.2
Cape Tern,2024-07-19,9.2
Cape Tern,2024-07-20,10.4
Cape Tern,2024-07-21,11.1
Cape Tern,2024-07-22,11.7
Cape Tern,2024-07-23,10.8
Cape Tern,2024-07-24,11.2
Cape Tern,2024-07-25,8.8
Cape Tern,2024-07-26,8.2
Cape Tern,2024-07-27,6.9
Cape Tern,2024-07-28,8.1
Cape Tern,2024-07-29,7.1
Cape Tern,2024-07-30,7.0
Cape Tern,2024-07-31,7.7
Cape Tern,2024-08-01,9.7
Cape Tern,2024-08-02,8.0
Cape Tern,2024-08-03,6.4
Cape Tern,2024-08-04,7.8
Cape Tern,2024-08-05,6.0
Cape Tern,2024-08-06,6.9
Cape Tern,2024-08-07,6.0
Cape Tern,2024-08-08,6.0
Cape Tern,2024-08-09,3.4
Cape Tern,2024-08-10,5.2
Cape Tern,2024-08-11,4.7
Cape Tern,2024-08-12,3.7
Cape Tern,2024-08-13,7.5
Cape Tern,2024-08-14,8.4
Cape Tern,2024-08-15,13.6
Cape Tern,2024-08-16,12.8
Cape Tern,2024-08-17,10.9
Cape Tern,2024-08-18,10.1
Cape Tern,2024-08-19,11.9
Cape Tern,2024-08-20,10.6
Cape Tern,2024-08-21,10.4
Cape Tern,2024-08-22,10.3
Cape Tern,2024-08-23,7.8
Cape Tern,2024-08-24,7.5
Cape Tern,2024-08-25,6.2
Cape Tern,2024-08-26,3.8
Cape Tern,2024-08-27,5.5
Cape Tern,2024-08-28,6.4
Cape Tern,2024-08-29,6.1
Cape Tern,2024-08-30,4.2
Cape Tern,2024-08-31,0.7
Cape Tern,2024-09-01,2.2
Cape Tern,2024-09-02,2.3
Cape Tern,2024-09-03,-0.4
Cape Tern,2024-09-04,0.2
Cape Tern,2024-09-05,-2.0
Cape Tern,2024-09-06,-1.1
Cape Tern,2024-09-07,-0.1
Cape Tern,2024-09-08,1.0
Cape Tern,2024-09-09,1.6
Cape Tern,2024-09-10,2.0
Cape Tern,2024-09-11,-0.2
Cape Tern,2024-09-12,-0.6
Cape Tern,2024-09-13,-1.2
Cape Tern,2024-09-14,-1.2
Cape Tern,2024-09-15,-0.3
Cape Tern,2024-09-16,1.0
Cape Tern,2024-09-17,3.9
Cape Tern,2024-09-18,-1.8
Cape Tern,2024-09-19,-0.7
Cape Tern,2024-09-20,-1.1
Cape Tern,2024-09-21,3.4
Cape Tern,2024-09-22,4.3
Cape Tern,2024-09-23,-0.1
Cape Tern,2024-09-24,0.4
Cape Tern,2024-09-25,-1.1
Cape Tern,2024-09-26,0.7
Cape Tern,2024-09-27,-2.1
Cape Tern,2024-09-28,-2.5
Cape Tern,2024-09-29,-2.9
Cape Tern,2024-09-30,-3.2
Cape Tern,2024-10-01,-4.5
Cape Tern,2024-10-02,-8.3
Cape Tern,2024-10-03,-6.6
Cape Tern,2024-10-04,-4.1
Cape Tern,2024-10-05,-4.4
Cape Tern,2024-10-06,-6.8
Cape Tern,2024-10-07,-6.1
Cape Tern,2024-10-08,-4.8
Cape Tern,2024-10-09,-5.5
Cape Tern,2024-10-10,-5.7
Cape Tern,2024-10-11,-2.8
Cape Tern,2024-10-12,-6.2
Cape Tern,2024-10-13,-7.7
Cape Tern,2024-10-14,-12.1
Cape Tern,2024-10-15,-13.0
Cape Tern,2024-10-16,-13.8
Cape Tern,2024-10-17,-15.1
Cape Tern,2024-10-18,-15.6
Cape Tern,2024-10-19,-10.1
Cape Tern,2024-10-20,-10.5
Cape Tern,2024-10-21,-10.7
Cape Tern,2024-10-22,-5.3
Cape Tern,2024-10-23,-6.5
Cape Tern,2024-10-24,-11.7
Cape Tern,2024-10-25,-10.6
Cape Tern,2024-10-26,-13.2
Cape Tern,2024-10-27,-8.8
Cape Tern,2024-10-28,-12.7
Cape Tern,2024-10-29,-14.2
Cape Tern,2024-10-30,-18.1
Cape Tern,2024-10-31,-16.9
Cape Tern,2024-11-01,-18.9
Cape Tern,2024-11-02,-18.2
Cape Tern,2024-11-03,-18.4
Cape Tern,2024-11-04,-19.3
Cape Tern,2024-11-05,-15.9
Cape Tern,2024-11-06,-13.3
Cape Tern,2024-11-07,-13.6
Cape Tern,2024-11-08,-16.5
Cape Tern,2024-11-09,-19.4
Cape Tern,2024-11-10,-18.1
Cape Tern,2024-11-11,-11.2
Cape Tern,2024-11-12,-13.6
Cape Tern,2024-11-13,-16.6
Cape Tern,2024-11-14,-18.8
Cape Tern,2024-11-15,-21.8
Cape Tern,2024-11-16,-24.0
Cape Tern,2024-11-17,-23.5
Cape Tern,2024-11-18,-18.5
Cape Tern,2024-11-19,-18.7
Cape Tern,2024-11-20,-20.4
Cape Tern,2024-11-21,-25.1
Cape Tern,2024-11-22,-23.5
Cape Tern,2024-11-23,-23.0
Cape Tern,2024-11-24,-26.2
Cape Tern,2024-11-25,-28.5
Cape Tern,2024-11-26,-27.3
Cape Tern,2024-11-27,-23.1
Cape Tern,2024-11-28,-20.9
Cape Tern,2024-11-29,-20.5
Cape Tern,2024-11-30,-21.9
Cape Tern,2024-12-01,-21.1
Cape Tern,2024-12-02,-21.5
Cape Tern,2024-12-03,-15.0
Cape Tern,2024-12-04,-20.3
Cape Tern,2024-12-05,-22.1
Cape Tern,2024-12-06,-18.5
Cape Tern,2024-12-07,-20.5
Cape Tern,2024-12-08,-16.7
Cape Tern,2024-12-09,-18.4
Cape Tern,2024-12-10,-19.2
Cape Tern,2024-12-11,-21.6
Cape Tern,2024-12-12,-26.9
Cape Tern,2024-12-13,-29.8
Cape Tern,2024-12-14,-21.8
Cape Tern,2024-12-15,-20.5
Cape Tern,2024-12-16,-19.6
Cape Tern,2024-12-17,-17.8
Cape Tern,2024-12-18,-17.7
Cape Tern,2024-12-19,-16.1
Cape Tern,2024-12-20,-19.2
Cape Tern,2024-12-21,-21.5
Cape Tern,2024-12-22,-19.4
Cape Tern,2024-12-23,-22.2
Cape Tern,2024-12-24,-27.9
Cape Tern,2024-12-25,-28.7
Cape Tern,2024-12-26,-30.4
Cape Tern,2024-12-27,-27.9
Cape Tern,2024-12-28,-30.5
Cape Tern,2024-12-29,-33.8
Cape Tern,2024-12-30,-34.0
Cape Tern,2024-12-31,-27.6
Cape Tern,2025-01-01,-27.9
Cape Tern,2025-01-02,-27.6
Cape Tern,2025-01-03,-27.9
Cape Tern,2025-01-04,-27.2
Cape Tern,2025-01-05,-24.4
Cape Tern,2025-01-06,-20.5
Cape Tern,2025-01-07,-28.1
Cape Tern,2025-01-08,-23.6
Cape Tern,2025-01-09,-24.9
Cape Tern,2025-01-10,-27.0
Cape Tern,2025-01-11,-19.1
Cape Tern,2025-01-12,-21.9
Cape Tern,2025-01-13,-16.7
Cape Tern,2025-01-14,-15.9
Cape Tern,2025-01-15,-22.5
Cape Tern,2025-01-16,-22.3
Cape Tern,2025-01-17,-21.3
Cape Tern,2025-01-18,-23.6
Cape Tern,2025-01-19,-33.3
Cape Tern,2025-01-20,-34.0
Cape Tern,2025-01-21,-34.0
Cape Tern,2025-01-22,-37.3
Cape Tern,2025-01-23,-29.4
Cape Tern,2025-01-24,-30.6
Cape Tern,2025-01-25,-32.0
Cape Tern,2025-01-26,-32.8
Cape Tern,2025-01-27,-35.2
Cape Tern,2025-01-28,-37.1
Cape Tern,2025-01-29,-35.5
Cape Tern,2025-01-30,-33.4
Cape Tern,2025-01-31,-34.7
Cape Tern,2025-02-01,-34.2
Cape Tern,2025-02-02,-38.5
Cape Tern,2025-02-03,-35.0
Cape Tern,2025-02-04,-36.8
Cape Tern,2025-02-05,-34.7
Cape Tern,2025-02-06,-37.1
Cape Tern,2025-02-07,-37.6
Cape Tern,2025-02-08,-35.4
Cape Tern,2025-02-09,-38.7
Cape Tern,2025-02-10,-28.1
Cape Tern,2025-02-11,-28.6
Cape Tern,2025-02-12,-29.1
Cape Tern,2025-02-13,-31.9
Cape Tern,2025-02-14,-25.8
Cape Tern,2025-02-15,-21.6
Cape Tern,2025-02-16,-22.1
Cape Tern,2025-02-17,-28.4
Cape Tern,2025-02-18,-30.4
Cape Tern,2025-02-19,-27.9
Cape Tern,2025-02-20,-30.0
Cape Tern,2025-02-21,-33.9
Cape Tern,2025-02-22,-37.0
Cape Tern,2025-02-23,-38.0
Cape Tern,2025-02-24,-36.0
Cape Tern,2025-02-25,-36.7
Cape Tern,2025-02-26,-34.9
Cape Tern,2025-02-27,-23.8
Cape Tern,2025-02-28,-18.4
Cape Tern,2025-03-01,-23.9
Cape Tern,2025-03-02,-23.4
Cape Tern,2025-03-03,-23.8
Cape Tern,2025-03-04,-25.0
Cape Tern,2025-03-05,-21.7
Cape Tern,2025-03-06,-23.9
Cape Tern,2025-03-07,-25.5
Cape Tern,2025-03-08,-26.9
Cape Tern,2025-03-09,-27.0
Cape Tern,2025-03-10,-22.4
Cape Tern,2025-03-11,-20.4
Cape Tern,2025-03-12,-25.9
Cape Tern,2025-03-13,-27.2
Cape Tern,2025-03-14,-29.4
Cape Tern,2025-03-15,-25.7
Cape Tern,2025-03-16,-24.7
Cape Tern,2025-03-17,-21.6
Cape Tern,2025-03-18,-22.3
Cape Tern,2025-03-19,-28.8
Cape Tern,2025-03-20,-26.2
Cape Tern,2025-03-21,-24.8
Cape Tern,2025-03-22,-22.8
Cape Tern,2025-03-23,-26.9
Cape Tern,2025-03-24,-25.7
Cape Tern,2025-03-25,-27.2
Cape Tern,2025-03-26,-28.2
Cape Tern,2025-03-27,-25.7
Cape Tern,2025-03-28,-23.7
Cape Tern,2025-03-29,-25.9
Cape Tern,2025-03-30,-30.2
Cape Tern,2025-03-31,-35.8
Cape Tern,2025-04-01,-34.4
Cape Tern,2025-04-02,-28.0
Cape Tern,2025-04-03,-26.4
Cape Tern,2025-04-04,-31.7
Cape Tern,2025-04-05,-31.7
Cape Tern,2025-04-06,-27.8
Cape Tern,2025-04-07,-20.8
Cape Tern,2025-04-08,-16.7
Cape Tern,2025-04-09,-15.8
Cape Tern,2025-04-10,-15.5
Cape Tern,2025-04-11,-18.9
Cape Tern,2025-04-12,-19.8
Cape Tern,2025-04-13,-20.0
Cape Tern,2025-04-14,-21.4
Cape Tern,2025-04-15,-20.1
Cape Tern,2025-04-16,-20.2
Cape Tern,2025-04-17,-18.2
Cape Tern,2025-04-18,-13.5
Cape Tern,2025-04-19,-11.6
Cape Tern,2025-04-20,-10.9
Cape Tern,2025-04-21,-12.2
Cape Tern,2025-04-22,-16.6
Cape Tern,2025-04-23,-16.2
Cape Tern,2025-04-24,-14.0
Cape Tern,2025-04-25,-16.4
Cape Tern,2025-04-26,-12.2
Cape Tern,2025-04-27,-13.0
Cape Tern,2025-04-28,-11.7
Cape Tern,2025-04-29,-12.4
Cape Tern,2025-04-30,-15.4
Cape Tern,2025-05-01,-9.0
Cape Tern,2025-05-02,-12.2
Cape Tern,2025-05-03,-9.4
Cape Tern,2025-05-04,-10.8
Cape Tern,2025-05-05,-9.8
Cape Tern,2025-05-06,-11.6
Cape Tern,2025-05-07,-12.0
Cape Tern,2025-05-08,-9.0
Cape Tern,2025-05-09,-4.0
Cape Tern,2025-05-10,-6.8
Cape Tern,2025-05-11,-6.9
Cape Tern,2025-05-12,-4.6
Cape Tern,2025-05-13,-6.5
Cape Tern,2025-05-14,-4.8
Cape Tern,2025-05-15,-6.9
Cape Tern,2025-05-16,-5.2
Cape Tern,2025-05-17,-4.2
Cape Tern,2025-05-18,-1.6
Cape Tern,2025-05-19,-1.5
Cape Tern,2025-05-20,-4.8
Cape Tern,2025-05-21,-3.1
Cape Tern,2025-05-22,-5.7
Cape Tern,2025-05-23,-3.6
Cape Tern,2025-05-24,-0.2
Cape Tern,2025-05-25,0.5
Cape Tern,2025-05-26,-1.4
Cape Tern,2025-05-27,1.0
Cape Tern,2025-05-28,0.7
Cape Tern,2025-05-29,-2.4
Cape Tern,2025-05-30,-3.0
Cape Tern,2025-05-31,0.3
Cape Tern,2025-06-01,-0.6
Cape Tern,2025-06-02,-0.4
Cape Tern,2025-06-03,-1.1
Cape Tern,2025-06-04,-4.3
Cape Tern,2025-06-05,-4.4
Cape Tern,2025-06-06,-2.7
Cape Tern,2025-06-07,-1.6
Cape Tern,2025-06-08,-1.5
Cape Tern,2025-06-09,-5.1
Cape Tern,2025-06-10,-1.4
Cape Tern,2025-06-11,0.6
Cape Tern,2025-06-12,2.8
Cape Tern,2025-06-13,5.1
Cape Tern,2025-06-14,3.7
Cape Tern,2025-06-15,2.3
Cape Tern,2025-06-16,3.0
Cape Tern,2025-06-17,6.0
Cape Tern,2025-06-18,2.3
Cape Tern,2025-06-19,2.1
Cape Tern,2025-06-20,1.1
Cape Tern,2025-06-21,2.7
Cape Tern,2025-06-22,5.5
Cape Tern,2025-06-23,4.7
Cape Tern,2025-06-24,2.4
Cape Tern,2025-06-25,2.9
Cape Tern,2025-06-26,2.8
Cape Tern,2025-06-27,0.5
Cape Tern,2025-06-28,3.0
Cape Tern,2025-06-29,2.5
Cape Tern,2025-06-30,4.2
Cape Tern,2025-07-01,3.4
Cape Tern,2025-07-02,0.8
Cape Tern,2025-07-03,3.0
Cape Tern,2025-07-04,-0.1
Cape Tern,2025-07-05,2.9
Cape Tern,2025-07-06,2.3
Cape Tern,2025-07-07,-0.1
Cape Tern,2025-07-08,0.3
Cape Tern,2025-07-09,1.5
Cape Tern,2025-07-10,0.3
Cape Tern,2025-07-11,0.2
Cape Tern,2025-07-12,1.3
Cape Tern,2025-07-13,1.6
Cape Tern,2025-07-14,-2.9
Cape Tern,2025-07-15,-2.2
Cape Tern,2025-07-16,-0.2
Cape Tern,2025-07-17,1.1
Cape Tern,2025-07-18,3.4
Cape Tern,2025-07-19,2.5
Cape Tern,2025-07-20,6.9
Cape Tern,2025-07-21,7.6
Cape Tern,2025-07-22,7.5
Cape Tern,2025-07-23,8.6
Cape Tern,2025-07-24,9.2
Cape Tern,2025-07-25,8.4
Cape Tern,2025-07-26,6.7
Cape Tern,2025-07-27,7.8
Cape Tern,2025-07-28,7.8
Cape Tern,2025-07-29,4.2
Cape Tern,2025-07-30,2.5
Cape Tern,2025-07-31,3.6
Cape Tern,2025-08-01,4.0
Cape Tern,2025-08-02,4.5
Cape Tern,2025-08-03,5.5
Cape Tern,2025-08-04,5.5
Cape Tern,2025-08-05,7.7
Cape Tern,2025-08-06,6.1
Cape Tern,2025-08-07,5.1
Cape Tern,2025-08-08,5.4
Cape Tern,2025-08-09,6.3
Cape Tern,2025-08-10,7.1
Cape Tern,2025-08-11,8.8
Cape Tern,2025-08-12,7.0
Cape Tern,2025-08-13,8.2
Cape Tern,2025-08-14,8.1
Cape Tern,2025-08-15,5.5
Cape Tern,2025-08-16,4.9
Cape Tern,2025-08-17,7.9
Cape Tern,2025-08-18,8.2
Cape Tern,2025-08-19,6.5
Cape Tern,2025-08-20,1.9
Cape Tern,2025-08-21,0.9
Cape Tern,2025-08-22,0.1
Cape Tern,2025-08-23,0.7
Cape Tern,2025-08-24,4.8
Cape Tern,2025-08-25,5.5
Cape Tern,2025-08-26,5.4
Cape Tern,2025-08-27,3.2
Cape Tern,2025-08-28,0.9
Cape Tern,2025-08-29,0.7
Cape Tern,2025-08-30,0.0
Cape Tern,2025-08-31,5.4
Cape Tern,2025-09-01,3.8
Cape Tern,2025-09-02,2.2
Cape Tern,2025-09-03,3.8
Cape Tern,2025-09-04,3.3
Cape Tern,2025-09-05,0.6
Cape Tern,2025-09-06,2.7
Cape Tern,2025-09-07,1.6
Cape Tern,2025-09-08,-1.1
Cape Tern,2025-09-09,-0.5
Cape Tern,2025-09-10,0.3
Cape Tern,2025-09-11,-0.5
Cape Tern,2025-09-12,0.6
Cape Tern,2025-09-13,1.7
Cape Tern,2025-09-14,-0.6
Cape Tern,2025-09-15,-4.7
Cape Tern,2025-09-16,-8.7
Cape Tern,2025-09-17,-7.7
Cape Tern,2025-09-18,-4.5
Cape Tern,2025-09-19,-2.3
Cape Tern,2025-09-20,0.2
Cape Tern,2025-09-21,3.1
Cape Tern,2025-09-22,1.8
Cape Tern,2025-09-23,2.7
Cape Tern,2025-09-24,-1.7
Cape Tern,2025-09-25,-0.9
Cape Tern,2025-09-26,-0.9
Cape Tern,2025-09-27,-1.9
Cape Tern,2025-09-28,-3.5
Cape Tern,2025-09-29,-6.3
Cape Tern,2025-09-30,-5.9
Cape Tern,2025-10-01,-3.4
Cape Tern,2025-10-02,-4.8
Cape Tern,2025-10-03,-4.1
Cape Tern,2025-10-04,-6.1
Cape Tern,2025-10-05,-5.9
Cape Tern,2025-10-06,-8.4
Cape Tern,2025-10-07,-7.6
Cape Tern,2025-10-08,-8.2
Cape Tern,2025-10-09,-7.7
Cape Tern,2025-10-10,-9.3
Cape Tern,2025-10-11,-12.0
Cape Tern,2025-10-12,-12.3
Cape Tern,2025-10-13,-9.5
Cape Tern,2025-10-14,-6.1
Cape Tern,2025-10-15,-7.7
Cape Tern,2025-10-16,-6.5
Cape Tern,2025-10-17,-5.7
Cape Tern,2025-10-18,-5.9
Cape Tern,2025-10-19,-10.8
Cape Tern,2025-10-20,-10.3
Cape Tern,2025-10-21,-13.1
Cape Tern,2025-10-22,-10.2
Cape Tern,2025-10-23,-8.9
Cape Tern,2025-10-24,-8.3
Cape Tern,2025-10-25,-15.7
Cape Tern,2025-10-26,-13.9
Cape Tern,2025-10-27,-12.3
Cape Tern,2025-10-28,-16.0
Cape Tern,2025-10-29,-13.4
Cape Tern,2025-10-30,-13.7
Cape Tern,2025-10-31,-14.6
Cape Tern,2025-11-01,-16.8
Cape Tern,2025-11-02,-19.4
Cape Tern,2025-11-03,-20.1
Cape Tern,2025-11-04,-11.3
Cape Tern,2025-11-05,-12.0
Cape Tern,2025-11-06,-12.6
Cape Tern,2025-11-07,-15.4
Cape Tern,2025-11-08,-17.7
Cape Tern,2025-11-09,-19.5
Cape Tern,2025-11-10,-21.8
Cape Tern,2025-11-11,-19.0
Cape Tern,2025-11-12,-19.9
Cape Tern,2025-11-13,-17.5
Cape Tern,2025-11-14,-21.3
Cape Tern,2025-11-15,-18.6
Cape Tern,2025-11-16,-19.1
Cape Tern,2025-11-17,-17.7
Cape Tern,2025-11-18,-18.7
Cape Tern,2025-11-19,-22.0
Cape Tern,2025-11-20,-18.5
Cape Tern,2025-11-21,-20.6
Cape Tern,2025-11-22,-21.4
Cape Tern,2025-11-23,-24.4
Cape Tern,2025-11-24,-23.6
Cape Tern,2025-11-25,-24.8
Cape Tern,2025-11-26,-23.8
Cape Tern,2025-11-27,-22.9
Cape Tern,2025-11-28,-25.3
Cape Tern,2025-11-29,-29.5
Cape Tern,2025-11-30,-27.3
Cape Tern,2025-12-01,-24.1
Cape Tern,2025-12-02,-22.3
Cape Tern,2025-12-03,-26.6
Cape Tern,2025-12-04,-24.6
Cape Tern,2025-12-05,-23.7
Cape Tern,2025-12-06,-23.4
Cape Tern,2025-12-07,-22.8
Cape Tern,2025-12-08,-24.7
Cape Tern,2025-12-09,-24.5
Cape Tern,2025-12-10,-22.2
Cape Tern,2025-12-11,-24.9
Cape Tern,2025-12-12,-30.3
Cape Tern,2025-12-13,-30.2
Cape Tern,2025-12-14,-29.3
Cape Tern,2025-12-15,-35.3
Cape Tern,2025-12-16,-36.3
Cape Tern,2025-12-17,-32.9
Cape Tern,2025-12-18,-32.8
Cape Tern,2025-12-19,-31.8
Cape Tern,2025-12-20,-35.7
Cape Tern,2025-12-21,-31.5
Cape Tern,2025-12-22,-25.3
Cape Tern,2025-12-23,-27.0
Cape Tern,2025-12-24,-30.2
Cape Tern,2025-12-25,-34.3
Cape Tern,2025-12-26,-30.6
Cape Tern,2025-12-27,-30.3
Cape Tern,2025-12-28,-33.2
Cape Tern,2025-12-29,-28.7
Cape Tern,2025-12-30,-26.6
Cape Tern,2025-12-31,-25.6
Cape Tern,2026-01-01,-33.0
Cape Tern,2026-01-02,-33.1
Cape Tern,2026-01-03,-30.8
Cape Tern,2026-01-04,-35.3
Cape Tern,2026-01-05,-31.5
Cape Tern,2026-01-06,-26.7
Cape Tern,2026-01-07,-24.2
Cape Tern,2026-01-08,-28.5
Cape Tern,2026-01-09,-31.8
Cape Tern,2026-01-10,-28.7
Cape Tern,2026-01-11,-26.0
Cape Tern,2026-01-12,-23.1
Cape Tern,2026-01-13,-20.8
Cape Tern,2026-01-14,-23.6
Cape Tern,2026-01-15,-27.0
Cape Tern,2026-01-16,-34.9
Cape Tern,2026-01-17,-31.8
Cape Tern,2026-01-18,-24.0
Cape Tern,2026-01-19,-27.5
Cape Tern,2026-01-20,-30.4
Cape Tern,2026-01-21,-28.7
Cape Tern,2026-01-22,-28.4
Cape Tern,2026-01-23,-34.3
Cape Tern,2026-01-24,-36.8
Cape Tern,2026-01-25,-40.1
Cape Tern,2026-01-26,-31.5
Cape Tern,2026-01-27,-34.5
Cape Tern,2026-01-28,-31.3
Cape Tern,2026-01-29,-24.8
Cape Tern,2026-01-30,-19.8
Cape Tern,2026-01-31,-17.4
Cape Tern,2026-02-01,-14.8
Cape Tern,2026-02-02,-23.0
Cape Tern,2026-02-03,-26.3
Cape Tern,2026-02-04,-30.3
Cape Tern,2026-02-05,-32.0
Cape Tern,2026-02-06,-22.8
Cape Tern,2026-02-07,-30.9
Cape Tern,2026-02-08,-29.4
Cape Tern,2026-02-09,-34.6
Cape Tern,2026-02-10,-29.5
Cape Tern,2026-02-11,-25.5
Cape Tern,2026-02-12,-28.8
Cape Tern,2026-02-13,-22.2
Cape Tern,2026-02-14,-24.0
Cape Tern,2026-02-15,-21.1
Cape Tern,2026-02-16,-22.3
Cape Tern,2026-02-17,-26.3
Cape Tern,2026-02-18,-28.8
Cape Tern,2026-02-19,-29.9
Cape Tern,2026-02-20,-28.1
Cape Tern,2026-02-21,-28.4
Cape Tern,2026-02-22,-20.7
Cape Tern,2026-02-23,-23.6
Cape Tern,2026-02-24,-26.8
Cape Tern,2026-02-25,-30.2
Cape Tern,2026-02-26,-33.1
Cape Tern,2026-02-27,-37.6
Cape Tern,2026-02-28,-39.6
Cape Tern,2026-03-01,-34.6
Cape Tern,2026-03-02,-33.6
Cape Tern,2026-03-03,-33.5
Cape Tern,2026-03-04,-31.5
Cape Tern,2026-03-05,-27.5
Cape Tern,2026-03-06,-25.8
Cape Tern,2026-03-07,-23.9
Cape Tern,2026-03-08,-26.8
Cape Tern,2026-03-09,-28.1
Cape Tern,2026-03-10,-30.9
Cape Tern,2026-03-11,-30.7
Cape Tern,2026-03-12,-32.9
Cape Tern,2026-03-13,-33.2
Cape Tern,2026-03-14,-32.7
Cape Tern,2026-03-15,-32.3
Cape Tern,2026-03-16,-32.2
Cape Tern,2026-03-17,-32.8
Cape Tern,2026-03-18,-27.2
Cape Tern,2026-03-19,-28.2
Cape Tern,2026-03-20,-31.1
Cape Tern,2026-03-21,-29.5
Cape Tern,2026-03-22,-32.2
Cape Tern,2026-03-23,-34.3
Cape Tern,2026-03-24,-32.2
Cape Tern,2026-03-25,-36.0
Cape Tern,2026-03-26,-43.9
Cape Tern,2026-03-27,-39.0
Cape Tern,2026-03-28,-32.7
Cape Tern,2026-03-29,-36.2
Cape Tern,2026-03-30,-36.4
Cape Tern,2026-03-31,-31.9
Cape Tern,2026-04-01,-36.2
Cape Tern,2026-04-02,-36.1
Cape Tern,2026-04-03,-37.0
Cape Tern,2026-04-04,-34.6
Cape Tern,2026-04-05,-37.9
Cape Tern,2026-04-06,-31.9
Cape Tern,2026-04-07,-30.1
Cape Tern,2026-04-08,-27.3
Cape Tern,2026-04-09,-26.9
Cape Tern,2026-04-10,-31.8
Cape Tern,2026-04-11,-29.8
Cape Tern,2026-04-12,-31.6
Cape Tern,2026-04-13,-29.0
Cape Tern,2026-04-14,-29.4
Cape Tern,2026-04-15,-28.1
Cape Tern,2026-04-16,-26.7
Cape Tern,2026-04-17,-22.7
Cape Tern,2026-04-18,-19.5
Cape Tern,2026-04-19,-21.9
Cape Tern,2026-04-20,-20.9
Cape Tern,2026-04-21,-16.0
Cape Tern,2026-04-22,-14.8
Cape Tern,2026-04-23,-17.0
Cape Tern,2026-04-24,-17.1
Cape Tern,2026-04-25,-17.7
Cape Tern,2026-04-26,-14.6
Cape Tern,2026-04-27,-14.5
Cape Tern,2026-04-28,-13.5
Cape Tern,2026-04-29,-7.8
Cape Tern,2026-04-30,-12.6
Cape Tern,2026-05-01,-15.4
Cape Tern,2026-05-02,-19.4
Cape Tern,2026-05-03,-22.1
Cape Tern,2026-05-04,-17.9
Cape Tern,2026-05-05,-16.0
Cape Tern,2026-05-06,-11.1
Cape Tern,2026-05-07,-16.0
Cape Tern,2026-05-08,-17.2
Cape Tern,2026-05-09,-12.4
Cape Tern,2026-05-10,-9.5
Cape Tern,2026-05-11,-7.5
Cape Tern,2026-05-12,-5.9
Cape Tern,2026-05-13,-6.6
Cape Tern,2026-05-14,-7.1
Cape Tern,2026-05-15,-7.4
Cape Tern,2026-05-16,-5.7
Cape Tern,2026-05-17,-6.6
Cape Tern,2026-05-18,-6.2
Cape Tern,2026-05-19,-3.2
Cape Tern,2026-05-20,-6.6
Cape Tern,2026-05-21,-8.4
Cape Tern,2026-05-22,-6.8
Cape Tern,2026-05-23,-7.3
Cape Tern,2026-05-24,-7.4
Cape Tern,2026-05-25,-2.5
Cape Tern,2026-05-26,-2.3
Cape Tern,2026-05-27,-3.8
Cape Tern,2026-05-28,-1.7
Cape Tern,2026-05-29,3.0
Cape Tern,2026-05-30,-0.9
Cape Tern,2026-05-31,-3.0
Cape Tern,2026-06-01,-2.9
Cape Tern,2026-06-02,-4.4
Cape Tern,2026-06-03,0.3
Cape Tern,2026-06-04,0.6
Cape Tern,2026-06-05,-0.9
Cape Tern,2026-06-06,-0.3
Cape Tern,2026-06-07,-2.3
Cape Tern,2026-06-08,-3.4
Cape Tern,2026-06-09,-2.9
Cape Tern,2026-06-10,2.0
Cape Tern,2026-06-11,-3.0
Cape Tern,2026-06-12,-1.8
Cape Tern,2026-06-13,0.9
Cape Tern,2026-06-14,2.0
Cape Tern,2026-06-15,5.1
Cape Tern,2026-06-16,4.8
Cape Tern,2026-06-17,4.1
Cape Tern,2026-06-18,3.1
Cape Tern,2026-06-19,1.0
Cape Tern,2026-06-20,3.8
Cape Tern,2026-06-21,1.1
Cape Tern,2026-06-22,0.8
Cape Tern,2026-06-23,-0.0
Cape Tern,2026-06-24,-1.1
Cape Tern,2026-06-25,-4.5
Cape Tern,2026-06-26,-3.9
Cape Tern,2026-06-27,-2.5
Cape Tern,2026-06-28,-1.3
Cape Tern,2026-06-29,0.9
Cape Tern,2026-06-30,0.9
Cape Tern,2026-07-01,2.5
Cape Tern,2026-07-02,3.9
Cape Tern,2026-07-03,2.3
Cape Tern,2026-07-04,0.0
Cape Tern,2026-07-05,-0.9
Cape Tern,2026-07-06,1.8
Cape Tern,2026-07-07,4.0
Cape Tern,2026-07-08,2.5
Cape Tern,2026-07-09,3.1
Cape Tern,2026-07-10,4.7
Cape Tern,2026-07-11,6.8
Cape Tern,2026-07-12,5.3
Cape Tern,2026-07-13,4.8
Cape Tern,2026-07-14,7.1
Cape Tern,2026-07-15,10.5
Cape Tern,2026-07-16,11.8
Cape Tern,2026-07-17,8.6
Cape Tern,2026-07-18,8.6
Cape Tern,2026-07-19,7.4
Cape Tern,2026-07-20,6.8
Cape Tern,2026-07-21,5.5
Cape Tern,2026-07-22,4.7
Cape Tern,2026-07-23,4.8
Cape Tern,2026-07-24,7.7
Cape Tern,2026-07-25,8.3
Cape Tern,2026-07-26,8.4
Cape Tern,2026-07-27,7.8
Cape Tern,2026-07-28,6.1
Cape Tern,2026-07-29,5.6
Cape Tern,2026-07-30,7.5
Cape Tern,2026-07-31,8.3
Cape Tern,2026-08-01,10.8
Cape Tern,2026-08-02,10.1
Cape Tern,2026-08-03,9.0
Cape Tern,2026-08-04,5.7
Cape Tern,2026-08-05,6.2
Cape Tern,2026-08-06,3.3
Cape Tern,2026-08-07,6.0
Cape Tern,2026-08-08,4.8
Cape Tern,2026-08-09,4.8
Cape Tern,2026-08-10,2.7
Cape Tern,2026-08-11,2.3
Cape Tern,2026-08-12,1.3
Cape Tern,2026-08-13,3.7
Cape Tern,2026-08-14,4.3
Cape Tern,2026-08-15,2.4
Cape Tern,2026-08-16,-0.3
Cape Tern,2026-08-17,0.5
Cape Tern,2026-08-18,0.4
Cape Tern,2026-08-19,-0.7
Cape Tern,2026-08-20,1.1
Cape Tern,2026-08-21,1.3
Cape Tern,2026-08-22,1.9
Cape Tern,2026-08-23,1.2
Cape Tern,2026-08-24,0.7
Cape Tern,2026-08-25,0.4
Cape Tern,2026-08-26,-1.8
Cape Tern,2026-08-27,0.2
Cape Tern,2026-08-28,1.3
Cape Tern,2026-08-29,-1.4
Cape Tern,2026-08-30,-0.5
Cape Tern,2026-08-31,2.0
Cape Tern,2026-09-01,2.3
Cape Tern,2026-09-02,4.4
Cape Tern,2026-09-03,3.4
Cape Tern,2026-09-04,3.0
Cape Tern,2026-09-05,0.3
Cape Tern,2026-09-06,-1.2
Cape Tern,2026-09-07,-4.0
Cape Tern,2026-09-08,-4.7
Cape Tern,2026-09-09,-3.3
Cape Tern,2026-09-10,-1.8
Cape Tern,2026-09-11,0.6
Cape Tern,2026-09-12,0.7
Cape Tern,2026-09-13,-1.4
Cape Tern,2026-09-14,-0.5
Cape Tern,2026-09-15,-0.9
Cape Tern,2026-09-16,2.3
Cape Tern,2026-09-17,5.2
Cape Tern,2026-09-18,5.6
Cape Tern,2026-09-19,1.9
Cape Tern,2026-09-20,0.1
Cape Tern,2026-09-21,-0.1
Cape Tern,2026-09-22,-2.1
Cape Tern,2026-09-23,-1.3
Cape Tern,2026-09-24,-0.4
Cape Tern,2026-09-25,0.6
Cape Tern,2026-09-26,0.2
Cape Tern,2026-09-27,-2.5
Cape Tern,2026-09-28,-4.7
Cape Tern,2026-09-29,-5.0
Cape Tern,2026-09-30,-2.3
Cape Tern,2026-10-01,0.3
Cape Tern,2026-10-02,1.2
Cape Tern,2026-10-03,0.5
Cape Tern,2026-10-04,0.6
Cape Tern,2026-10-05,0.9
Cape Tern,2026-10-06,2.1
Cape Tern,2026-10-07,2.2
Cape Tern,2026-10-08,-3.1
Cape Tern,2026-10-09,-2.0
Cape Tern,2026-10-10,-2.4
Cape Tern,2026-10-11,-4.6
Cape Tern,2026-10-12,-4.3
Cape Tern,2026-10-13,-4.6
Cape Tern,2026-10-14,-5.7
Cape Tern,2026-10-15,-10.4
Cape Tern,2026-10-16,-10.1
Cape Tern,2026-10-17,-8.9
Cape Tern,2026-10-18,-9.4
Cape Tern,2026-10-19,-13.5
Cape Tern,2026-10-20,-12.0
Cape Tern,2026-10-21,-10.3
Cape Tern,2026-10-22,-10.2
Cape Tern,2026-10-23,-9.6
Cape Tern,2026-10-24,-11.1
Cape Tern,2026-10-25,-13.1
Cape Tern,2026-10-26,-11.9
Cape Tern,2026-10-27,-13.2
Cape Tern,2026-10-28,-12.9
Cape Tern,2026-10-29,-4.9
Cape Tern,2026-10-30,-5.0
Cape Tern,2026-10-31,-6.6
Cape Tern,2026-11-01,-12.6
Cape Tern,2026-11-02,-12.9
Cape Tern,2026-11-03,-11.6
Cape Tern,2026-11-04,-14.4
Cape Tern,2026-11-05,-15.5
Cape Tern,2026-11-06,-21.9
Cape Tern,2026-11-07,-19.5
Cape Tern,2026-11-08,-20.8
Cape Tern,2026-11-09,-18.4
Cape Tern,2026-11-10,-14.6
Cape Tern,2026-11-11,-15.9
Cape Tern,2026-11-12,-13.7
Cape Tern,2026-11-13,-14.1
Cape Tern,2026-11-14,-15.8
Cape Tern,2026-11-15,-17.4
Cape Tern,2026-11-16,-20.4
Cape Tern,2026-11-17,-16.7
Cape Tern,2026-11-18,-15.0
Cape Tern,2026-11-19,-19.1
Cape Tern,2026-11-20,-17.1
Cape Tern,2026-11-21,-20.2
Cape Tern,2026-11-22,-25.0
Cape Tern,2026-11-23,-20.9
Cape Tern,2026-11-24,-25.1
Cape Tern,2026-11-25,-21.1
Cape Tern,2026-11-26,-20.9
Cape Tern,2026-11-27,-18.7
Cape Tern,2026-11-28,-18.1
Cape Tern,2026-11-29,-15.7
Cape Tern,2026-11-30,-16.3
Cape Tern,2026-12-01,-16.2
Cape Tern,2026-12-02,-17.1
Cape Tern,2026-12-03,-15.3
Cape Tern,2026-12-04,-18.5
Cape Tern,2026-12-05,-16.7
Cape Tern,2026-12-06,-13.7
Cape Tern,2026-12-07,-16.4
Cape Tern,2026-12-08,-16.9
Cape Tern,2026-12-09,-20.5
Cape Tern,2026-12-10,-22.7
Cape Tern,2026-12-11,-22.7
Cape Tern,2026-12-12,-24.7
Cape Tern,2026-12-13,-28.2
Cape Tern,2026-12-14,-28.2
Cape Tern,2026-12-15,-27.5
Cape Tern,2026-12-16,-26.6
Cape Tern,2026-12-17,-24.6
Cape Tern,2026-12-18,-31.3
Cape Tern,2026-12-19,-26.1
Cape Tern,2026-12-20,-27.3
Cape Tern,2026-12-21,-30.3
Cape Tern,2026-12-22,-31.4
Cape Tern,2026-12-23,-29.5
Cape Tern,2026-12-24,-26.6
Cape Tern,2026-12-25,-28.5
Cape Tern,2026-12-26,-28.3
Cape Tern,2026-12-27,-34.2
Cape Tern,2026-12-28,-32.9
Cape Tern,2026-12-29,-32.8
Cape Tern,2026-12-30,-33.9
Cape Tern,2026-12-31,-30.2
Cape Tern,2027-01-01,-24.2
Cape Tern,2027-01-02,-22.0
Cape Tern,2027-01-03,-26.6
Cape Tern,2027-01-04,-22.2
Cape Tern,2027-01-05,-25.2
Cape Tern,2027-01-06,-26.7
Cape Tern,2027-01-07,-29.7
Cape Tern,2027-01-08,-28.6
Cape Tern,2027-01-09,-27.3
Cape Tern,2027-01-10,-27.7
Cape Tern,2027-01-11,-29.4
Cape Tern,2027-01-12,-30.5
Cape Tern,2027-01-13,-32.3
Cape Tern,2027-01-14,-28.8
Cape Tern,2027-01-15,-31.4
Cape Tern,2027-01-16,-32.2
Cape Tern,2027-01-17,-33.0
Cape Tern,2027-01-18,-35.6
Cape Tern,2027-01-19,-35.8
Cape Tern,2027-01-20,-40.5
Cape Tern,2027-01-21,-37.5
Cape Tern,2027-01-22,-34.6
Cape Tern,2027-01-23,-35.3
Cape Tern,2027-01-24,-29.2
Cape Tern,2027-01-25,-32.9
Cape Tern,2027-01-26,-30.9
Cape Tern,2027-01-27,-29.6
Cape Tern,2027-01-28,-32.1
Cape Tern,2027-01-29,-33.1
Cape Tern,2027-01-30,-29.9
Cape Tern,2027-01-31,-30.2
Cape Tern,2027-02-01,-29.7
Cape Tern,2027-02-02,-25.3
Cape Tern,2027-02-03,-26.0
Cape Tern,2027-02-04,-33.3
Cape Tern,2027-02-05,-35.8
Cape Tern,2027-02-06,-32.1
Cape Tern,2027-02-07,-32.6
Cape Tern,2027-02-08,-36.4
Cape Tern,2027-02-09,-42.7
Cape Tern,2027-02-10,-39.4
Cape Tern,2027-02-11,-32.6
Cape Tern,2027-02-12,-36.9
Cape Tern,2027-02-13,-43.6
Cape Tern,2027-02-14,-39.5
Cape Tern,2027-02-15,-39.8
Cape Tern,2027-02-16,-39.2
Cape Tern,2027-02-17,-38.8
Cape Tern,2027-02-18,-40.5
Cape Tern,2027-02-19,-37.1
Cape Tern,2027-02-20,-32.6
Cape Tern,2027-02-21,-31.0
Cape Tern,2027-02-22,-32.9
Cape Tern,2027-02-23,-28.8
Cape Tern,2027-02-24,-29.6
Cape Tern,2027-02-25,-27.7
Cape Tern,2027-02-26,-31.4
Cape Tern,2027-02-27,-28.9
Cape Tern,2027-02-28,-26.5
Cape Tern,2027-03-01,-22.7
Cape Tern,2027-03-02,-24.0
Cape Tern,2027-03-03,-23.5
Cape Tern,2027-03-04,-26.6
Cape Tern,2027-03-05,-24.1
Cape Tern,2027-03-06,-22.4
Cape Tern,2027-03-07,-20.0
Cape Tern,2027-03-08,-22.9
Cape Tern,2027-03-09,-28.1
Cape Tern,2027-03-10,-28.3
Cape Tern,2027-03-11,-28.8
Cape Tern,2027-03-12,-31.0
Cape Tern,2027-03-13,-28.2
Cape Tern,2027-03-14,-24.8
Cape Tern,2027-03-15,-23.9
Cape Tern,2027-03-16,-20.8
Cape Tern,2027-03-17,-20.6
Cape Tern,2027-03-18,-24.9
Cape Tern,2027-03-19,-26.9
Cape Tern,2027-03-20,-27.8
Cape Tern,2027-03-21,-25.0
Cape Tern,2027-03-22,-22.1
Cape Tern,2027-03-23,-22.2
Cape Tern,2027-03-24,-19.4
Cape Tern,2027-03-25,-22.9
Cape Tern,2027-03-26,-23.5
Cape Tern,2027-03-27,-18.8
Cape Tern,2027-03-28,-18.3
Cape Tern,2027-03-29,-16.0
Cape Tern,2027-03-30,-23.2
Cape Tern,2027-03-31,-28.2
Cape Tern,2027-04-01,-29.6
Cape Tern,2027-04-02,-24.9
Cape Tern,2027-04-03,-19.3
Cape Tern,2027-04-04,-21.6
Cape Tern,2027-04-05,-24.4
Cape Tern,2027-04-06,-26.6
Cape Tern,2027-04-07,-28.0
Cape Tern,2027-04-08,-24.7
Cape Tern,2027-04-09,-24.6
Cape Tern,2027-04-10,-18.1
Cape Tern,2027-04-11,-16.2
Cape Tern,2027-04-12,-18.7
Cape Tern,2027-04-13,-17.9
Cape Tern,2027-04-14,-18.4
Cape Tern,2027-04-15,-16.1
Cape Tern,2027-04-16,-13.8
Cape Tern,2027-04-17,-15.5
Cape Tern,2027-04-18,-13.3
Cape Tern,2027-04-19,-12.4
Cape Tern,2027-04-20,-13.4
Cape Tern,2027-04-21,-13.2
Cape Tern,2027-04-22,-11.8
Cape Tern,2027-04-23,-13.4
Cape Tern,2027-04-24,-15.5
Cape Tern,2027-04-25,-11.9
Cape Tern,2027-04-26,-12.4
Cape Tern,2027-04-27,-14.2
Cape Tern,2027-04-28,-12.9
Cape Tern,2027-04-29,-16.8
Cape Tern,2027-04-30,-15.8
Cape Tern,2027-05-01,-18.6
Cape Tern,2027-05-02,-18.4
Cape Tern,2027-05-03,-21.5
Cape Tern,2027-05-04,-21.3
Cape Tern,2027-05-05,-17.0
Cape Tern,2027-05-06,-16.2
Cape Tern,2027-05-07,-18.0
Cape Tern,2027-05-08,-12.2
Cape Tern,2027-05-09,-13.3
Cape Tern,2027-05-10,-9.0
Cape Tern,2027-05-11,-10.3
Cape Tern,2027-05-12,-13.5
Cape Tern,2027-05-13,-8.2
Cape Tern,2027-05-14,-9.2
Cape Tern,2027-05-15,-7.2
Cape Tern,2027-05-16,-4.6
Cape Tern,2027-05-17,-8.2
Cape Tern,2027-05-18,-7.8
Cape Tern,2027-05-19,-8.9
Cape Tern,2027-05-20,-7.0
Cape Tern,2027-05-21,-6.9
Cape Tern,2027-05-22,-9.5
Cape Tern,2027-05-23,-8.5
Cape Tern,2027-05-24,-6.2
Cape Tern,2027-05-25,-6.6
Cape Tern,2027-05-26,-5.0
Cape Tern,2027-05-27,-6.0
Cape Tern,2027-05-28,-5.8
Cape Tern,2027-05-29,-4.6
Cape Tern,2027-05-30,-4.1
Cape Tern,2027-05-31,-1.4
Cape Tern,2027-06-01,0.2
Cape Tern,2027-06-02,1.3
Cape Tern,2027-06-03,1.9
Cape Tern,2027-06-04,1.4
Cape Tern,2027-06-05,-1.6
Cape Tern,2027-06-06,0.5
Cape Tern,2027-06-07,3.4
Cape Tern,2027-06-08,2.9
Cape Tern,2027-06-09,1.6
Cape Tern,2027-06-10,1.1
Cape Tern,2027-06-11,3.0
Cape Tern,2027-06-12,2.9
Cape Tern,2027-06-13,0.5
Cape Tern,2027-06-14,0.1
Cape Tern,2027-06-15,-1.2
Cape Tern,2027-06-16,-1.2
Cape Tern,2027-06-17,-2.4
Cape Tern,2027-06-18,-3.3
Cape Tern,2027-06-19,0.3
Cape Tern,2027-06-20,2.4
Cape Tern,2027-06-21,-0.6
Cape Tern,2027-06-22,-1.8
Cape Tern,2027-06-23,-1.8
Cape Tern,2027-06-24,-1.6
Cape Tern,2027-06-25,-3.2
Cape Tern,2027-06-26,-0.5
Cape Tern,2027-06-27,-2.6
Cape Tern,2027-06-28,-0.3
Cape Tern,2027-06-29,1.6
Cape Tern,2027-06-30,1.3
Sila Bay,2023-07-01,4.2
Sila Bay,2023-07-02,4.6
Sila Bay,2023-07-03,1.2
Sila Bay,2023-07-04,-0.1
Sila Bay,2023-07-05,1.8
Sila Bay,2023-07-06,2.4
Sila Bay,2023-07-07,2.3
Sila Bay,2023-07-08,1.3
Sila Bay,2023-07-09,1.1
Sila Bay,2023-07-10,0.8
Sila Bay,2023-07-11,6.2
Sila Bay,2023-07-12,4.1
Sila Bay,2023-07-13,6.9
Sila Bay,2023-07-14,7.4
Sila Bay,2023-07-15,7.5
Sila Bay,2023-07-16,7.5
Sila Bay,2023-07-17,6.6
Sila Bay,2023-07-18,9.0
Sila Bay,2023-07-19,9.2
Sila Bay,2023-07-20,8.6
Sila Bay,2023-07-21,7.9
Sila Bay,2023-07-22,7.9
Sila Bay,2023-07-23,5.8
Sila Bay,2023-07-24,5.4
Sila Bay,2023-07-25,4.7
Sila Bay,2023-07-26,5.9
Sila Bay,2023-07-27,6.9
Sila Bay,2023-07-28,4.0
Sila Bay,2023-07-29,4.1
Sila Bay,2023-07-30,6.1
Sila Bay,2023-07-31,4.1
Sila Bay,2023-08-01,2.8
Sila Bay,2023-08-02,5.0
Sila Bay,2023-08-03,5.1
Sila Bay,2023-08-04,4.6
Sila Bay,2023-08-05,3.1
Sila Bay,2023-08-06,3.9
Sila Bay,2023-08-07,3.5
Sila Bay,2023-08-08,4.3
Sila Bay,2023-08-09,5.3
Sila Bay,2023-08-10,6.5
Sila Bay,2023-08-11,5.9
Sila Bay,2023-08-12,5.1
Sila Bay,2023-08-13,5.2
Sila Bay,2023-08-14,5.2
Sila Bay,2023-08-15,5.5
Sila Bay,2023-08-16,4.7
Sila Bay,2023-08-17,4.4
Sila Bay,2023-08-18,3.7
Sila Bay,2023-08-19,3.1
Sila Bay,2023-08-20,3.7
Sila Bay,2023-08-21,5.8
Sila Bay,2023-08-22,4.7
Sila Bay,2023-08-23,5.7
Sila Bay,2023-08-24,6.0
Sila Bay,2023-08-25,5.9
Sila Bay,2023-08-26,6.7
Sila Bay,2023-08-27,5.3
Sila Bay,2023-08-28,6.0
Sila Bay,2023-08-29,6.1
Sila Bay,2023-08-30,-0.2
Sila Bay,2023-08-31,1.2
Sila Bay,2023-09-01,2.6
Sila Bay,2023-09-02,6.0
Sila Bay,2023-09-03,3.7
Sila Bay,2023-09-04,3.7
Sila Bay,2023-09-05,4.1
Sila Bay,2023-09-06,2.2
Sila Bay,2023-09-07,4.3
Sila Bay,2023-09-08,4.7
Sila Bay,2023-09-09,2.8
Sila Bay,2023-09-10,0.5
Sila Bay,2023-09-11,-0.0
Sila Bay,2023-09-12,4.5
Sila Bay,2023-09-13,7.8
Sila Bay,2023-09-14,2.0
Sila Bay,2023-09-15,-1.5
Sila Bay,2023-09-16,0.1
Sila Bay,2023-09-17,-0.0
Sila Bay,2023-09-18,-1.1
Sila Bay,2023-09-19,0.2
Sila Bay,2023-09-20,0.3
Sila Bay,2023-09-21,0.7
Sila Bay,2023-09-22,1.0
Sila Bay,2023-09-23,-1.5
Sila Bay,2023-09-24,1.1
Sila Bay,2023-09-25,-0.2
Sila Bay,2023-09-26,1.7
Sila Bay,2023-09-27,2.4
Sila Bay,2023-09-28,1.6
Sila Bay,2023-09-29,1.1
Sila Bay,2023-09-30,0.3
Sila Bay,2023-10-01,-4.0
Sila Bay,2023-10-02,-4.5
Sila Bay,2023-10-03,-3.4
Sila Bay,2023-10-04,-6.8
Sila Bay,2023-10-05,-9.3
Sila Bay,2023-10-06,-6.0
Sila Bay,2023-10-07,-4.0
Sila Bay,2023-10-08,-7.4
Sila Bay,2023-10-09,-5.9
Sila Bay,2023-10-10,-5.9
Sila Bay,2023-10-11,-3.6
Sila Bay,2023-10-12,-4.7
Sila Bay,2023-10-13,-5.5
Sila Bay,2023-10-14,-7.3
Sila Bay,2023-10-15,-6.7
Sila Bay,2023-10-16,-7.0
Sila Bay,2023-10-17,-8.5
Sila Bay,2023-10-18,-9.1
Sila Bay,2023-10-19,-10.5
Sila Bay,2023-10-20,-8.5
Sila Bay,2023-10-21,-10.9
Sila Bay,2023-10-22,-14.1
Sila Bay,2023-10-23,-15.3
Sila Bay,2023-10-24,-11.5
Sila Bay,2023-10-25,-12.3
Sila Bay,2023-10-26,-10.1
Sila Bay,2023-10-27,-8.2
Sila Bay,2023-10-28,-9.9
Sila Bay,2023-10-29,-8.0
Sila Bay,2023-10-30,-7.3
Sila Bay,2023-10-31,-8.1
Sila Bay,2023-11-01,-10.5
Sila Bay,2023-11-02,-10.8
Sila Bay,2023-11-03,-14.3
Sila Bay,2023-11-04,-14.5
Sila Bay,2023-11-05,-15.6
Sila Bay,2023-11-06,-13.8
Sila Bay,2023-11-07,-12.7
Sila Bay,2023-11-08,-14.5
Sila Bay,2023-11-09,-11.9
Sila Bay,2023-11-10,-9.0
Sila Bay,2023-11-11,-9.8
Sila Bay,2023-11-12,-12.6
Sila Bay,2023-11-13,-11.6
Sila Bay,2023-11-14,-19.0
Sila Bay,2023-11-15,-19.8
Sila Bay,2023-11-16,-17.3
Sila Bay,2023-11-17,-11.2
Sila Bay,2023-11-18,-14.2
Sila Bay,2023-11-19,-10.1
Sila Bay,2023-11-20,-4.6
Sila Bay,2023-11-21,-1.5
Sila Bay,2023-11-22,-11.3
Sila Bay,2023-11-23,-9.2
Sila Bay,2023-11-24,-10.2
Sila Bay,2023-11-25,-8.6
Sila Bay,2023-11-26,-10.9
Sila Bay,2023-11-27,-14.1
Sila Bay,2023-11-28,-15.6
Sila Bay,2023-11-29,-11.6
Sila Bay,2023-11-30,-10.4
Sila Bay,2023-12-01,-12.9
Sila Bay,2023-12-02,-13.0
Sila Bay,2023-12-03,-11.5
Sila Bay,2023-12-04,-11.3
Sila Bay,2023-12-05,-13.1
Sila Bay,2023-12-06,-16.5
Sila Bay,2023-12-07,-19.5
Sila Bay,2023-12-08,-21.1
Sila Bay,2023-12-09,-22.7
Sila Bay,2023-12-10,-27.4
Sila Bay,2023-12-11,-30.7
Sila Bay,2023-12-12,-26.0
Sila Bay,2023-12-13,-28.7
Sila Bay,2023-12-14,-31.5
Sila Bay,2023-12-15,-29.7
Sila Bay,2023-12-16,-23.4
Sila Bay,2023-12-17,-19.0
Sila Bay,2023-12-18,-21.0
Sila Bay,2023-12-19,-24.7
Sila Bay,2023-12-20,-26.1
Sila Bay,2023-12-21,-28.5
Sila Bay,2023-12-22,-29.2
Sila Bay,2023-12-23,-26.4
Sila Bay,2023-12-24,-29.3
Sila Bay,2023-12-25,-30.8
Sila Bay,2023-12-26,-30.2
Sila Bay,2023-12-27,-29.0
Sila Bay,2023-12-28,-30.6
Sila Bay,2023-12-29,-32.0
Sila Bay,2023-12-30,-34.3
Sila Bay,2023-12-31,-34.9
Sila Bay,2024-01-01,-31.0
Sila Bay,2024-01-02,-30.5
Sila Bay,2024-01-03,-40.1
Sila Bay,2024-01-04,-34.9
Sila Bay,2024-01-05,-33.1
Sila Bay,2024-01-06,-34.5
Sila Bay,2024-01-07,-33.5
Sila Bay,2024-01-08,-42.4
Sila Bay,2024-01-09,-44.8
Sila Bay,2024-01-10,-36.8
Sila Bay,2024-01-11,-27.0
Sila Bay,2024-01-12,-18.9
Sila Bay,2024-01-13,-22.8
Sila Bay,2024-01-14,-23.2
Sila Bay,2024-01-15,-20.9
Sila Bay,2024-01-16,-26.2
Sila Bay,2024-01-17,-19.9
Sila Bay,2024-01-18,-23.6
Sila Bay,2024-01-19,-22.7
Sila Bay,2024-01-20,-27.4
Sila Bay,2024-01-21,-25.8
Sila Bay,2024-01-22,-25.8
Sila Bay,2024-01-23,-21.9
Sila Bay,2024-01-24,-26.8
Sila Bay,2024-01-25,-26.7
Sila Bay,2024-01-26,-20.0
Sila Bay,2024-01-27,-25.4
Sila Bay,2024-01-28,-24.2
Sila Bay,2024-01-29,-23.0
Sila Bay,2024-01-30,-25.3
Sila Bay,2024-01-31,-26.3
Sila Bay,2024-02-01,-21.1
Sila Bay,2024-02-02,-17.9
Sila Bay,2024-02-03,-17.5
Sila Bay,2024-02-04,-18.1
Sila Bay,2024-02-05,-23.7
Sila Bay,2024-02-06,-23.7
Sila Bay,2024-02-07,-17.6
Sila Bay,2024-02-08,-15.4
Sila Bay,2024-02-09,-22.3
Sila Bay,2024-02-10,-30.3
Sila Bay,2024-02-11,-31.6
Sila Bay,2024-02-12,-29.7
Sila Bay,2024-02-13,-30.8
Sila Bay,2024-02-14,-30.7
Sila Bay,2024-02-15,-28.3
Sila Bay,2024-02-16,-24.4
Sila Bay,2024-02-17,-23.7
Sila Bay,2024-02-18,-19.4
Sila Bay,2024-02-19,-25.5
Sila Bay,2024-02-20,-23.6
Sila Bay,2024-02-21,-22.2
Sila Bay,2024-02-22,-27.8
Sila Bay,2024-02-23,-22.7
Sila Bay,2024-02-24,-28.5
Sila Bay,2024-02-25,-32.6
Sila Bay,2024-02-26,-21.5
Sila Bay,2024-02-27,-17.3
Sila Bay,2024-02-28,-17.2
Sila Bay,2024-02-29,-13.7
Sila Bay,2024-03-01,-11.6
Sila Bay,2024-03-02,-17.8
Sila Bay,2024-03-03,-17.1
Sila Bay,2024-03-04,-13.4
Sila Bay,2024-03-05,-15.7
Sila Bay,2024-03-06,-16.8
Sila Bay,2024-03-07,-19.4
Sila Bay,2024-03-08,-17.4
Sila Bay,2024-03-09,-20.1
Sila Bay,2024-03-10,-22.4
Sila Bay,2024-03-11,-26.3
Sila Bay,2024-03-12,-28.3
Sila Bay,2024-03-13,-26.1
Sila Bay,2024-03-14,-23.4
Sila Bay,2024-03-15,-24.1
Sila Bay,2024-03-16,-26.8
Sila Bay,2024-03-17,-24.3
Sila Bay,2024-03-18,-22.2
Sila Bay,2024-03-19,-17.5
Sila Bay,2024-03-20,-19.5
Sila Bay,2024-03-21,-20.8
Sila Bay,2024-03-22,-18.7
Sila Bay,2024-03-23,-13.8
Sila Bay,2024-03-24,-14.9
Sila Bay,2024-03-25,-15.9
Sila Bay,2024-03-26,-19.3
Sila Bay,2024-03-27,-20.2
Sila Bay,2024-03-28,-16.6
Sila Bay,2024-03-29,-14.1
Sila Bay,2024-03-30,-11.2
Sila Bay,2024-03-31,-17.5
Sila Bay,2024-04-01,-14.7
Sila Bay,2024-04-02,-17.8
Sila Bay,2024-04-03,-15.7
Sila Bay,2024-04-04,-22.9
Sila Bay,2024-04-05,-21.7
Sila Bay,2024-04-06,-23.0
Sila Bay,2024-04-07,-17.6
Sila Bay,2024-04-08,-16.6
Sila Bay,2024-04-09,-12.3
Sila Bay,2024-04-10,-14.0
Sila Bay,2024-04-11,-8.2
Sila Bay,2024-04-12,-10.6
Sila Bay,2024-04-13,-5.7
Sila Bay,2024-04-14,-8.6
Sila Bay,2024-04-15,-12.3
Sila Bay,2024-04-16,-9.8
Sila Bay,2024-04-17,-11.5
Sila Bay,2024-04-18,-11.8
Sila Bay,2024-04-19,-15.5
Sila Bay,2024-04-20,-15.7
Sila Bay,2024-04-21,-14.4
Sila Bay,2024-04-22,-15.7
Sila Bay,2024-04-23,-13.6
Sila Bay,2024-04-24,-19.2
Sila Bay,2024-04-25,-14.9
Sila Bay,2024-04-26,-15.0
Sila Bay,2024-04-27,-10.0
Sila Bay,2024-04-28,-10.7
Sila Bay,2024-04-29,-12.1
Sila Bay,2024-04-30,-12.6
Sila Bay,2024-05-01,-11.0
Sila Bay,2024-05-02,-8.9
Sila Bay,2024-05-03,-9.9
Sila Bay,2024-05-04,-11.5
Sila Bay,2024-05-05,-9.5
Sila Bay,2024-05-06,-7.0
Sila Bay,2024-05-07,-11.3
Sila Bay,2024-05-08,-12.9
Sila Bay,2024-05-09,-13.2
Sila Bay,2024-05-10,-7.6
Sila Bay,2024-05-11,-4.2
Sila Bay,2024-05-12,-2.6
Sila Bay,2024-05-13,-1.9
Sila Bay,2024-05-14,-5.2
Sila Bay,2024-05-15,-2.5
Sila Bay,2024-05-16,-3.9
Sila Bay,2024-05-17,-5.8
Sila Bay,2024-05-18,-1.0
Sila Bay,2024-05-19,-4.8
Sila Bay,2024-05-20,-1.4
Sila Bay,2024-05-21,-1.3
Sila Bay,2024-05-22,-3.7
Sila Bay,2024-05-23,-3.1
Sila Bay,2024-05-24,-4.8
Sila Bay,2024-05-25,-3.9
Sila Bay,2024-05-26,-4.9
Sila Bay,2024-05-27,-6.8
Sila Bay,2024-05-28,0.0
Sila Bay,2024-05-29,-1.3
Sila Bay,2024-05-30,0.8
Sila Bay,2024-05-31,0.4
Sila Bay,2024-06-01,1.6
Sila Bay,2024-06-02,-1.4
Sila Bay,2024-06-03,-3.2
Sila Bay,2024-06-04,-9.2
Sila Bay,2024-06-05,-5.2
Sila Bay,2024-06-06,-3.1
Sila Bay,2024-06-07,-4.7
Sila Bay,2024-06-08,-1.9
Sila Bay,2024-06-09,-0.1
Sila Bay,2024-06-10,5.9
Sila Bay,2024-06-11,5.5
Sila Bay,2024-06-12,6.5
Sila Bay,2024-06-13,6.7
Sila Bay,2024-06-14,7.3
Sila Bay,2024-06-15,6.2
Sila Bay,2024-06-16,4.7
Sila Bay,2024-06-17,5.6
Sila Bay,2024-06-18,7.3
Sila Bay,2024-06-19,4.3
Sila Bay,2024-06-20,2.0
Sila Bay,2024-06-21,2.2
Sila Bay,2024-06-22,5.7
Sila Bay,2024-06-23,4.9
Sila Bay,2024-06-24,1.7
Sila Bay,2024-06-25,3.6
Sila Bay,2024-06-26,5.0
Sila Bay,2024-06-27,8.3
Sila Bay,2024-06-28,7.8
Sila Bay,2024-06-29,10.5
Sila Bay,2024-06-30,8.1
Sila Bay,2024-07-01,9.5
Sila Bay,2024-07-02,6.9
Sila Bay,2024-07-03,6.4
Sila Bay,2024-07-04,8.8
Sila Bay,2024-07-05,10.3
Sila Bay,2024-07-06,9.0
Sila Bay,2024-07-07,10.5
Sila Bay,2024-07-08,11.4
Sila Bay,2024-07-09,12.1
Sila Bay,2024-07-10,11.6
Sila Bay,2024-07-11,11.3
Sila Bay,2024-07-12,9.2
Sila Bay,2024-07-13,8.8
Sila Bay,2024-07-14,8.8
Sila Bay,2024-07-15,7.4
Sila Bay,2024-07-16,7.1
Sila Bay,2024-07-17,7.5
Sila Bay,2024-07-18,8.0
Sila Bay,2024-07-19,9.7
Sila Bay,2024-07-20,7.7
Sila Bay,2024-07-21,7.2
Sila Bay,2024-07-22,7.8
Sila Bay,2024-07-23,7.3
Sila Bay,2024-07-24,8.0
Sila Bay,2024-07-25,7.3
Sila Bay,2024-07-26,9.3
Sila Bay,2024-07-27,8.7
Sila Bay,2024-07-28,6.8
Sila Bay,2024-07-29,8.3
Sila Bay,2024-07-30,10.9
Sila Bay,2024-07-31,7.3
Sila Bay,2024-08-01,7.3
Sila Bay,2024-08-02,7.5
Sila Bay,2024-08-03,9.3
Sila Bay,2024-08-04,11.4
Sila Bay,2024-08-05,10.5
Sila Bay,2024-08-06,7.5
Sila Bay,2024-08-07,8.6
Sila Bay,2024-08-08,10.1
Sila Bay,2024-08-09,10.4
Sila Bay,2024-08-10,10.0
Sila Bay,2024-08-11,8.2
Sila Bay,2024-08-12,12.0
Sila Bay,2024-08-13,9.2
Sila Bay,2024-08-14,6.4
Sila Bay,2024-08-15,8.1
Sila Bay,2024-08-16,8.4
Sila Bay,2024-08-17,9.3
Sila Bay,2024-08-18,9.4
Sila Bay,2024-08-19,11.7
Sila Bay,2024-08-20,13.0
Sila Bay,2024-08-21,10.9
Sila Bay,2024-08-22,11.7
Sila Bay,2024-08-23,8.7
Sila Bay,2024-08-24,5.4
Sila Bay,2024-08-25,7.6
Sila Bay,2024-08-26,6.5
Sila Bay,2024-08-27,2.8
Sila Bay,2024-08-28,3.3
Sila Bay,2024-08-29,2.7
Sila Bay,2024-08-30,4.1
Sila Bay,2024-08-31,4.2
Sila Bay,2024-09-01,3.1
Sila Bay,2024-09-02,2.2
Sila Bay,2024-09-03,4.1
Sila Bay,2024-09-04,2.5
Sila Bay,2024-09-05,3.1
Sila Bay,2024-09-06,1.6
Sila Bay,2024-09-07,2.9
Sila Bay,2024-09-08,6.3
Sila Bay,2024-09-09,6.9
Sila Bay,2024-09-10,8.2
Sila Bay,2024-09-11,8.1
Sila Bay,2024-09-12,5.4
Sila Bay,2024-09-13,4.3
Sila Bay,2024-09-14,4.2
Sila Bay,2024-09-15,4.7
Sila Bay,2024-09-16,3.1
Sila Bay,2024-09-17,4.1
Sila Bay,2024-09-18,2.2
Sila Bay,2024-09-19,2.3
Sila Bay,2024-09-20,2.1
Sila Bay,2024-09-21,-0.4
Sila Bay,2024-09-22,1.9
Sila Bay,2024-09-23,1.8
Sila Bay,2024-09-24,1.7
Sila Bay,2024-09-25,1.4
Sila Bay,2024-09-26,-3.2
Sila Bay,2024-09-27,-5.5
Sila Bay,2024-09-28,-6.3
Sila Bay,2024-09-29,-3.2
Sila Bay,2024-09-30,-3.9
Sila Bay,2024-10-01,-2.1
Sila Bay,2024-10-02,-4.2
Sila Bay,2024-10-03,-5.5
Sila Bay,2024-10-04,-5.8
Sila Bay,2024-10-05,-2.8
Sila Bay,2024-10-06,-6.4
Sila Bay,2024-10-07,-6.1
Sila Bay,2024-10-08,-4.6
Sila Bay,2024-10-09,-4.0
Sila Bay,2024-10-10,-3.9
Sila Bay,2024-10-11,-2.1
Sila Bay,2024-10-12,-1.8
Sila Bay,2024-10-13,-4.6
Sila Bay,2024-10-14,-3.2
Sila Bay,2024-10-15,-5.3
Sila Bay,2024-10-16,-6.1
Sila Bay,2024-10-17,-2.5
Sila Bay,2024-10-18,2.7
Sila Bay,2024-10-19,4.6
Sila Bay,2024-10-20,3.5
Sila Bay,2024-10-21,-0.3
Sila Bay,2024-10-22,-3.5
Sila Bay,2024-10-23,-0.0
Sila Bay,2024-10-24,-0.6
Sila Bay,2024-10-25,-5.5
Sila Bay,2024-10-26,-1.9
Sila Bay,2024-10-27,-1.7
Sila Bay,2024-10-28,0.4
Sila Bay,2024-10-29,-0.3
Sila Bay,2024-10-30,-7.6
Sila Bay,2024-10-31,-9.9
Sila Bay,2024-11-01,-10.2
Sila Bay,2024-11-02,-10.5
Sila Bay,2024-11-03,-6.4
Sila Bay,2024-11-04,-9.0
Sila Bay,2024-11-05,-9.6
Sila Bay,2024-11-06,-10.0
Sila Bay,2024-11-07,-10.5
Sila Bay,2024-11-08,-13.5
Sila Bay,2024-11-09,-16.5
Sila Bay,2024-11-10,-22.9
Sila Bay,2024-11-11,-19.8
Sila Bay,2024-11-12,-19.0
Sila Bay,2024-11-13,-17.2
Sila Bay,2024-11-14,-19.4
Sila Bay,2024-11-15,-18.2
Sila Bay,2024-11-16,-20.1
Sila Bay,2024-11-17,-21.8
Sila Bay,2024-11-18,-19.3
Sila Bay,2024-11-19,-16.4
Sila Bay,2024-11-20,-14.3
Sila Bay,2024-11-21,-14.6
Sila Bay,2024-11-22,-15.8
Sila Bay,2024-11-23,-11.5
Sila Bay,2024-11-24,-8.5
Sila Bay,2024-11-25,-11.9
Sila Bay,2024-11-26,-16.0
Sila Bay,2024-11-27,-14.9
Sila Bay,2024-11-28,-14.2
Sila Bay,2024-11-29,-17.5
Sila Bay,2024-11-30,-10.3
Sila Bay,2024-12-01,-18.2
Sila Bay,2024-12-02,-20.7
Sila Bay,2024-12-03,-19.3
Sila Bay,2024-12-04,-15.9
Sila Bay,2024-12-05,-22.2
Sila Bay,2024-12-06,-22.8
Sila Bay,2024-12-07,-17.3
Sila Bay,2024-12-08,-13.0
Sila Bay,2024-12-09,-15.0
Sila Bay,2024-12-10,-15.7
Sila Bay,2024-12-11,-19.3
Sila Bay,2024-12-12,-18.0
Sila Bay,2024-12-13,-21.8
Sila Bay,2024-12-14,-28.1
Sila Bay,2024-12-15,-31.6
Sila Bay,2024-12-16,-29.2
Sila Bay,2024-12-17,-31.9
Sila Bay,2024-12-18,-25.9
Sila Bay,2024-12-19,-20.5
Sila Bay,2024-12-20,-17.2
Sila Bay,2024-12-21,-15.7
Sila Bay,2024-12-22,-12.9
Sila Bay,2024-12-23,-13.7
Sila Bay,2024-12-24,-12.2
Sila Bay,2024-12-25,-12.5
Sila Bay,2024-12-26,-11.6
Sila Bay,2024-12-27,-17.1
Sila Bay,2024-12-28,-20.4
Sila Bay,2024-12-29,-24.2
Sila Bay,2024-12-30,-20.9
Sila Bay,2024-12-31,-19.4
Sila Bay,2025-01-01,-22.7
Sila Bay,2025-01-02,-26.1
Sila Bay,2025-01-03,-27.5
Sila Bay,2025-01-04,-23.4
Sila Bay,2025-01-05,-23.7
Sila Bay,2025-01-06,-24.4
Sila Bay,2025-01-07,-26.6
Sila Bay,2025-01-08,-26.3
Sila Bay,2025-01-09,-20.0
Sila Bay,2025-01-10,-23.1
Sila Bay,2025-01-11,-24.4
Sila Bay,2025-01-12,-18.1
Sila Bay,2025-01-13,-16.6
Sila Bay,2025-01-14,-22.0
Sila Bay,2025-01-15,-18.4
Sila Bay,2025-01-16,-24.0
Sila Bay,2025-01-17,-21.9
Sila Bay,2025-01-18,-31.4
Sila Bay,2025-01-19,-33.4
Sila Bay,2025-01-20,-28.2
Sila Bay,2025-01-21,-29.5
Sila Bay,2025-01-22,-31.0
Sila Bay,2025-01-23,-29.3
Sila Bay,2025-01-24,-28.2
Sila Bay,2025-01-25,-29.0
Sila Bay,2025-01-26,-30.4
Sila Bay,2025-01-27,-22.6
Sila Bay,2025-01-28,-17.4
Sila Bay,2025-01-29,-17.5
Sila Bay,2025-01-30,-22.9
Sila Bay,2025-01-31,-25.0
Sila Bay,2025-02-01,-25.8
Sila Bay,2025-02-02,-23.6
Sila Bay,2025-02-03,-17.8
Sila Bay,2025-02-04,-20.9
Sila Bay,2025-02-05,-20.9
Sila Bay,2025-02-06,-23.0
Sila Bay,2025-02-07,-22.6
Sila Bay,2025-02-08,-25.2
Sila Bay,2025-02-09,-23.5
Sila Bay,2025-02-10,-19.3
Sila Bay,2025-02-11,-21.5
Sila Bay,2025-02-12,-23.0
Sila Bay,2025-02-13,-22.6
Sila Bay,2025-02-14,-27.4
Sila Bay,2025-02-15,-20.0
Sila Bay,2025-02-16,-25.3
Sila Bay,2025-02-17,-26.1
Sila Bay,2025-02-18,-28.5
Sila Bay,2025-02-19,-22.0
Sila Bay,2025-02-20,-23.8
Sila Bay,2025-02-21,-25.3
Sila Bay,2025-02-22,-17.9
Sila Bay,2025-02-23,-19.2
Sila Bay,2025-02-24,-22.5
Sila Bay,2025-02-25,-22.3
Sila Bay,2025-02-26,-21.5
Sila Bay,2025-02-27,-24.1
Sila Bay,2025-02-28,-24.2
Sila Bay,2025-03-01,-24.3
Sila Bay,2025-03-02,-21.1
Sila Bay,2025-03-03,-18.4
Sila Bay,2025-03-04,-16.0
Sila Bay,2025-03-05,-17.3
Sila Bay,2025-03-06,-15.2
Sila Bay,2025-03-07,-16.9
Sila Bay,2025-03-08,-13.6
Sila Bay,2025-03-09,-13.5
Sila Bay,2025-03-10,-16.2
Sila Bay,2025-03-11,-12.6
Sila Bay,2025-03-12,-19.1
Sila Bay,2025-03-13,-22.4
Sila Bay,2025-03-14,-24.3
Sila Bay,2025-03-15,-23.6
Sila Bay,2025-03-16,-26.7
Sila Bay,2025-03-17,-29.0
Sila Bay,2025-03-18,-33.0
Sila Bay,2025-03-19,-29.5
Sila Bay,2025-03-20,-29.6
Sila Bay,2025-03-21,-20.0
Sila Bay,2025-03-22,-16.9
Sila Bay,2025-03-23,-20.6
Sila Bay,2025-03-24,-15.6
Sila Bay,2025-03-25,-15.4
Sila Bay,2025-03-26,-12.1
Sila Bay,2025-03-27,-16.5
Sila Bay,2025-03-28,-12.7
Sila Bay,2025-03-29,-9.8
Sila Bay,2025-03-30,-12.2
Sila Bay,2025-03-31,-15.5
Sila Bay,2025-04-01,-16.5
Sila Bay,2025-04-02,-15.3
Sila Bay,2025-04-03,-7.7
Sila Bay,2025-04-04,-3.5
Sila Bay,2025-04-05,-1.0
Sila Bay,2025-04-06,-4.2
Sila Bay,2025-04-07,-7.1
Sila Bay,2025-04-08,-7.2
Sila Bay,2025-04-09,-9.2
Sila Bay,2025-04-10,-11.2
Sila Bay,2025-04-11,-12.1
Sila Bay,2025-04-12,-9.6
Sila Bay,2025-04-13,-10.2
Sila Bay,2025-04-14,-9.8
Sila Bay,2025-04-15,-10.8
Sila Bay,2025-04-16,-11.4
Sila Bay,2025-04-17,-12.2
Sila Bay,2025-04-18,-8.2
Sila Bay,2025-04-19,-8.0
Sila Bay,2025-04-20,-4.2
Sila Bay,2025-04-21,-5.8
Sila Bay,2025-04-22,-3.6
Sila Bay,2025-04-23,-8.5
Sila Bay,2025-04-24,-9.6
Sila Bay,2025-04-25,-9.5
Sila Bay,2025-04-26,-11.0
Sila Bay,2025-04-27,-10.7
Sila Bay,2025-04-28,-12.5
Sila Bay,2025-04-29,-11.9
Sila Bay,2025-04-30,-12.6
Sila Bay,2025-05-01,-11.4
Sila Bay,2025-05-02,-11.2
Sila Bay,2025-05-03,-12.8
Sila Bay,2025-05-04,-12.4
Sila Bay,2025-05-05,-11.0
Sila Bay,2025-05-06,-13.0
Sila Bay,2025-05-07,-11.2
Sila Bay,2025-05-08,-6.8
Sila Bay,2025-05-09,-6.9
Sila Bay,2025-05-10,-5.0
Sila Bay,2025-05-11,-3.3
Sila Bay,2025-05-12,-5.4
Sila Bay,2025-05-13,-1.8
Sila Bay,2025-05-14,3.8
Sila Bay,2025-05-15,-0.0
Sila Bay,2025-05-16,4.4
Sila Bay,2025-05-17,1.4
Sila Bay,2025-05-18,4.0
Sila Bay,2025-05-19,-1.4
Sila Bay,2025-05-20,1.1
Sila Bay,2025-05-21,0.9
Sila Bay,2025-05-22,-2.4
Sila Bay,2025-05-23,-4.0
Sila Bay,2025-05-24,-5.6
Sila Bay,2025-05-25,-6.5
Sila Bay,2025-05-26,-4.4
Sila Bay,2025-05-27,-3.9
Sila Bay,2025-05-28,-8.4
Sila Bay,2025-05-29,-7.2
Sila Bay,2025-05-30,-4.6
Sila Bay,2025-05-31,-3.3
Sila Bay,2025-06-01,1.1
Sila Bay,2025-06-02,-2.6
Sila Bay,2025-06-03,-1.2
Sila Bay,2025-06-04,-0.5
Sila Bay,2025-06-05,1.4
Sila Bay,2025-06-06,-1.1
Sila Bay,2025-06-07,-2.9
Sila Bay,2025-06-08,-2.1
Sila Bay,2025-06-09,-0.9
Sila Bay,2025-06-10,-3.6
Sila Bay,2025-06-11,-1.5
Sila Bay,2025-06-12,-0.5
Sila Bay,2025-06-13,1.8
Sila Bay,2025-06-14,-2.7
Sila Bay,2025-06-15,-0.4
Sila Bay,2025-06-16,-1.1
Sila Bay,2025-06-17,-0.9
Sila Bay,2025-06-18,1.7
Sila Bay,2025-06-19,5.4
Sila Bay,2025-06-20,5.6
Sila Bay,2025-06-21,5.3
Sila Bay,2025-06-22,7.7
Sila Bay,2025-06-23,5.6
Sila Bay,2025-06-24,5.3
Sila Bay,2025-06-25,4.5
Sila Bay,2025-06-26,3.1
Sila Bay,2025-06-27,4.0
Sila Bay,2025-06-28,8.0
Sila Bay,2025-06-29,8.1
Sila Bay,2025-06-30,8.6
Sila Bay,2025-07-01,9.0
Sila Bay,2025-07-02,8.6
Sila Bay,2025-07-03,6.5
Sila Bay,2025-07-04,6.5
Sila Bay,2025-07-05,8.8
Sila Bay,2025-07-06,8.1
Sila Bay,2025-07-07,9.6
Sila Bay,2025-07-08,8.8
Sila Bay,2025-07-09,11.6
Sila Bay,2025-07-10,11.0
Sila Bay,2025-07-11,11.2
Sila Bay,2025-07-12,9.7
Sila Bay,2025-07-13,10.4
Sila Bay,2025-07-14,9.3
Sila Bay,2025-07-15,6.4
Sila Bay,2025-07-16,7.0
Sila Bay,2025-07-17,5.0
Sila Bay,2025-07-18,7.7
Sila Bay,2025-07-19,8.8
Sila Bay,2025-07-20,8.5
Sila Bay,2025-07-21,9.3
Sila Bay,2025-07-22,4.7
Sila Bay,2025-07-23,7.6
Sila Bay,2025-07-24,6.5
Sila Bay,2025-07-25,7.6
Sila Bay,2025-07-26,11.6
Sila Bay,2025-07-27,8.1
Sila Bay,2025-07-28,7.3
Sila Bay,2025-07-29,7.8
Sila Bay,2025-07-30,8.3
Sila Bay,2025-07-31,5.4
Sila Bay,2025-08-01,4.2
Sila Bay,2025-08-02,7.1
Sila Bay,2025-08-03,6.2
Sila Bay,2025-08-04,7.2
Sila Bay,2025-08-05,5.0
Sila Bay,2025-08-06,3.9
Sila Bay,2025-08-07,1.6
Sila Bay,2025-08-08,3.1
Sila Bay,2025-08-09,5.6
Sila Bay,2025-08-10,6.0
Sila Bay,2025-08-11,5.7
Sila Bay,2025-08-12,6.2
Sila Bay,2025-08-13,7.0
Sila Bay,2025-08-14,6.4
Sila Bay,2025-08-15,7.3
Sila Bay,2025-08-16,10.2
Sila Bay,2025-08-17,13.0
Sila Bay,2025-08-18,10.7
Sila Bay,2025-08-19,7.7
Sila Bay,2025-08-20,10.4
Sila Bay,2025-08-21,11.1
Sila Bay,2025-08-22,12.0
Sila Bay,2025-08-23,11.7
Sila Bay,2025-08-24,10.1
Sila Bay,2025-08-25,10.7
Sila Bay,2025-08-26,11.5
Sila Bay,2025-08-27,12.2
Sila Bay,2025-08-28,8.9
Sila Bay,2025-08-29,9.8
Sila Bay,2025-08-30,8.2
Sila Bay,2025-08-31,6.8
Sila Bay,2025-09-01,6.9
Sila Bay,2025-09-02,5.7
Sila Bay,2025-09-03,9.4
Sila Bay,2025-09-04,9.3
Sila Bay,2025-09-05,8.6
Sila Bay,2025-09-06,7.3
Sila Bay,2025-09-07,6.9
Sila Bay,2025-09-08,5.7
Sila Bay,2025-09-09,6.2
Sila Bay,2025-09-10,7.1
Sila Bay,2025-09-11,7.7
Sila Bay,2025-09-12,4.3
Sila Bay,2025-09-13,3.3
Sila Bay,2025-09-14,3.2
Sila Bay,2025-09-15,0.6
Sila Bay,2025-09-16,1.5
Sila Bay,2025-09-17,1.1
Sila Bay,2025-09-18,1.2
Sila Bay,2025-09-19,1.9
Sila Bay,2025-09-20,0.4
Sila Bay,2025-09-21,3.4
Sila Bay,2025-09-22,4.8
Sila Bay,2025-09-23,2.8
Sila Bay,2025-09-24,3.1
Sila Bay,2025-09-25,3.9
Sila Bay,2025-09-26,1.4
Sila Bay,2025-09-27,0.2
Sila Bay,2025-09-28,1.3
Sila Bay,2025-09-29,-4.5
Sila Bay,2025-09-30,-6.7
Sila Bay,2025-10-01,-5.1
Sila Bay,2025-10-02,-3.3
Sila Bay,2025-10-03,-5.1
Sila Bay,2025-10-04,-2.8
Sila Bay,2025-10-05,1.9
Sila Bay,2025-10-06,1.4
Sila Bay,2025-10-07,0.3
Sila Bay,2025-10-08,-0.3
Sila Bay,2025-10-09,-3.3
Sila Bay,2025-10-10,-2.3
Sila Bay,2025-10-11,-2.3
Sila Bay,2025-10-12,-1.1
Sila Bay,2025-10-13,1.4
Sila Bay,2025-10-14,0.1
Sila Bay,2025-10-15,-0.6
Sila Bay,2025-10-16,-0.9
Sila Bay,2025-10-17,2.2
Sila Bay,2025-10-18,-2.9
Sila Bay,2025-10-19,-3.7
Sila Bay,2025-10-20,-5.8
Sila Bay,2025-10-21,-5.8
Sila Bay,2025-10-22,-4.1
Sila Bay,2025-10-23,-4.7
Sila Bay,2025-10-24,-3.5
Sila Bay,2025-10-25,-4.0
Sila Bay,2025-10-26,-6.7
Sila Bay,2025-10-27,-8.8
Sila Bay,2025-10-28,-12.4
Sila Bay,2025-10-29,-11.3
Sila Bay,2025-10-30,-12.0
Sila Bay,2025-10-31,-9.4
Sila Bay,2025-11-01,-7.1
Sila Bay,2025-11-02,-10.1
Sila Bay,2025-11-03,-13.1
Sila Bay,2025-11-04,-11.1
Sila Bay,2025-11-05,-13.5
Sila Bay,2025-11-06,-12.6
Sila Bay,2025-11-07,-10.8
Sila Bay,2025-11-08,-12.1
Sila Bay,2025-11-09,-7.3
Sila Bay,2025-11-10,-10.5
Sila Bay,2025-11-11,-9.8
Sila Bay,2025-11-12,-11.6
Sila Bay,2025-11-13,-20.1
Sila Bay,2025-11-14,-19.4
Sila Bay,2025-11-15,-18.8
Sila Bay,2025-11-16,-16.3
Sila Bay,2025-11-17,-16.3
Sila Bay,2025-11-18,-18.1
Sila Bay,2025-11-19,-19.1
Sila Bay,2025-11-20,-19.2
Sila Bay,2025-11-21,-16.3
Sila Bay,2025-11-22,-17.0
Sila Bay,2025-11-23,-13.1
Sila Bay,2025-11-24,-11.2
Sila Bay,2025-11-25,-14.5
Sila Bay,2025-11-26,-11.8
Sila Bay,2025-11-27,-19.7
Sila Bay,2025-11-28,-19.2
Sila Bay,2025-11-29,-21.9
Sila Bay,2025-11-30,-21.4
Sila Bay,2025-12-01,-17.1
Sila Bay,2025-12-02,-17.3
Sila Bay,2025-12-03,-18.1
Sila Bay,2025-12-04,-14.1
Sila Bay,2025-12-05,-17.5
Sila Bay,2025-12-06,-20.4
Sila Bay,2025-12-07,-17.1
Sila Bay,2025-12-08,-15.6
Sila Bay,2025-12-09,-21.0
Sila Bay,2025-12-10,-20.3
Sila Bay,2025-12-11,-17.7
Sila Bay,2025-12-12,-18.7
Sila Bay,2025-12-13,-20.4
Sila Bay,2025-12-14,-20.0
Sila Bay,2025-12-15,-19.5
Sila Bay,2025-12-16,-22.1
Sila Bay,2025-12-17,-19.1
Sila Bay,2025-12-18,-24.9
Sila Bay,2025-12-19,-24.5
Sila Bay,2025-12-20,-16.7
Sila Bay,2025-12-21,-21.3
Sila Bay,2025-12-22,-21.6
Sila Bay,2025-12-23,-29.4
Sila Bay,2025-12-24,-30.9
Sila Bay,2025-12-25,-33.1
Sila Bay,2025-12-26,-30.9
Sila Bay,2025-12-27,-31.0
Sila Bay,2025-12-28,-23.0
Sila Bay,2025-12-29,-26.2
Sila Bay,2025-12-30,-25.7
Sila Bay,2025-12-31,-24.5
Sila Bay,2026-01-01,-22.0
Sila Bay,2026-01-02,-19.2
Sila Bay,2026-01-03,-25.6
Sila Bay,2026-01-04,-17.5
Sila Bay,2026-01-05,-19.8
Sila Bay,2026-01-06,-23.2
Sila Bay,2026-01-07,-29.2
Sila Bay,2026-01-08,-29.7
Sila Bay,2026-01-09,-34.9
Sila Bay,2026-01-10,-32.2
Sila Bay,2026-01-11,-32.7
Sila Bay,2026-01-12,-29.9
Sila Bay,2026-01-13,-31.7
Sila Bay,2026-01-14,-30.0
Sila Bay,2026-01-15,-21.0
Sila Bay,2026-01-16,-17.5
Sila Bay,2026-01-17,-18.4
Sila Bay,2026-01-18,-23.2
Sila Bay,2026-01-19,-18.2
Sila Bay,2026-01-20,-25.6
Sila Bay,2026-01-21,-30.6
Sila Bay,2026-01-22,-24.8
Sila Bay,2026-01-23,-26.9
Sila Bay,2026-01-24,-21.7
Sila Bay,2026-01-25,-20.2
Sila Bay,2026-01-26,-13.3
Sila Bay,2026-01-27,-9.2
Sila Bay,2026-01-28,-10.2
Sila Bay,2026-01-29,-15.4
Sila Bay,2026-01-30,-15.2
Sila Bay,2026-01-31,-12.0
Sila Bay,2026-02-01,-14.1
Sila Bay,2026-02-02,-26.7
Sila Bay,2026-02-03,-27.7
Sila Bay,2026-02-04,-28.4
Sila Bay,2026-02-05,-27.9
Sila Bay,2026-02-06,-28.5
Sila Bay,2026-02-07,-23.6
Sila Bay,2026-02-08,-28.4
Sila Bay,2026-02-09,-26.0
Sila Bay,2026-02-10,-32.8
Sila Bay,2026-02-11,-38.9
Sila Bay,2026-02-12,-39.6
Sila Bay,2026-02-13,-39.2
Sila Bay,2026-02-14,-39.4
Sila Bay,2026-02-15,-38.8
Sila Bay,2026-02-16,-33.6
Sila Bay,2026-02-17,-29.6
Sila Bay,2026-02-18,-28.1
Sila Bay,2026-02-19,-26.5
Sila Bay,2026-02-20,-28.4
Sila Bay,2026-02-21,-30.9
Sila Bay,2026-02-22,-34.4
Sila Bay,2026-02-23,-33.6
Sila Bay,2026-02-24,-35.4
Sila Bay,2026-02-25,-34.1
Sila Bay,2026-02-26,-29.2
Sila Bay,2026-02-27,-26.0
Sila Bay,2026-02-28,-20.7
Sila Bay,2026-03-01,-24.2
Sila Bay,2026-03-02,-31.4
Sila Bay,2026-03-03,-33.4
Sila Bay,2026-03-04,-24.2
Sila Bay,2026-03-05,-21.3
Sila Bay,2026-03-06,-22.8
Sila Bay,2026-03-07,-18.0
Sila Bay,2026-03-08,-20.1
Sila Bay,2026-03-09,-14.6
Sila Bay,2026-03-10,-17.2
Sila Bay,2026-03-11,-19.3
Sila Bay,2026-03-12,-17.2
Sila Bay,2026-03-13,-21.7
Sila Bay,2026-03-14,-21.9
Sila Bay,2026-03-15,-15.0
Sila Bay,2026-03-16,-14.5
Sila Bay,2026-03-17,-19.2
Sila Bay,2026-03-18,-20.0
Sila Bay,2026-03-19,-19.9
Sila Bay,2026-03-20,-22.2
Sila Bay,2026-03-21,-20.1
Sila Bay,2026-03-22,-15.7
Sila Bay,2026-03-23,-16.1
Sila Bay,2026-03-24,-13.6
Sila Bay,2026-03-25,-13.5
Sila Bay,2026-03-26,-13.9
Sila Bay,2026-03-27,-17.0
Sila Bay,2026-03-28,-13.9
Sila Bay,2026-03-29,-10.3
Sila Bay,2026-03-30,-13.0
Sila Bay,2026-03-31,-16.4
Sila Bay,2026-04-01,-14.7
Sila Bay,2026-04-02,-14.6
Sila Bay,2026-04-03,-11.4
Sila Bay,2026-04-04,-10.7
Sila Bay,2026-04-05,-12.0
Sila Bay,2026-04-06,-16.7
Sila Bay,2026-04-07,-14.4
Sila Bay,2026-04-08,-14.1
Sila Bay,2026-04-09,-17.8
Sila Bay,2026-04-10,-21.4
Sila Bay,2026-04-11,-25.1
Sila Bay,2026-04-12,-20.9
Sila Bay,2026-04-13,-20.5
Sila Bay,2026-04-14,-28.5
Sila Bay,2026-04-15,-27.8
Sila Bay,2026-04-16,-26.4
Sila Bay,2026-04-17,-23.7
Sila Bay,2026-04-18,-21.2
Sila Bay,2026-04-19,-20.1
Sila Bay,2026-04-20,-16.2
Sila Bay,2026-04-21,-12.3
Sila Bay,2026-04-22,-12.5
Sila Bay,2026-04-23,-7.8
Sila Bay,2026-04-24,-8.6
Sila Bay,2026-04-25,-11.1
Sila Bay,2026-04-26,-10.4
Sila Bay,2026-04-27,-13.9
Sila Bay,2026-04-28,-13.7
Sila Bay,2026-04-29,-15.4
Sila Bay,2026-04-30,-15.1
Sila Bay,2026-05-01,-13.1
Sila Bay,2026-05-02,-18.4
Sila Bay,2026-05-03,-15.1
Sila Bay,2026-05-04,-12.8
Sila Bay,2026-05-05,-12.2
Sila Bay,2026-05-06,-9.3
Sila Bay,2026-05-07,-7.8
Sila Bay,2026-05-08,-8.4
Sila Bay,2026-05-09,-10.3
Sila Bay,2026-05-10,-7.6
Sila Bay,2026-05-11,-5.3
Sila Bay,2026-05-12,-8.8
Sila Bay,2026-05-13,-9.7
Sila Bay,2026-05-14,-11.4
Sila Bay,2026-05-15,-8.0
Sila Bay,2026-05-16,-8.5
Sila Bay,2026-05-17,-10.5
Sila Bay,2026-05-18,-5.6
Sila Bay,2026-05-19,-4.0
Sila Bay,2026-05-20,-3.3
Sila Bay,2026-05-21,-2.6
Sila Bay,2026-05-22,-3.0
Sila Bay,2026-05-23,-2.8
Sila Bay,2026-05-24,-0.6
Sila Bay,2026-05-25,0.1
Sila Bay,2026-05-26,-1.2
Sila Bay,2026-05-27,-1.0
Sila Bay,2026-05-28,3.0
Sila Bay,2026-05-29,1.0
Sila Bay,2026-05-30,-2.1
Sila Bay,2026-05-31,-1.5
Sila Bay,2026-06-01,-3.6
Sila Bay,2026-06-02,2.6
Sila Bay,2026-06-03,3.4
Sila Bay,2026-06-04,4.0
Sila Bay,2026-06-05,4.1
Sila Bay,2026-06-06,7.4
Sila Bay,2026-06-07,4.1
Sila Bay,2026-06-08,3.5
Sila Bay,2026-06-09,-0.2
Sila Bay,2026-06-10,2.6
Sila Bay,2026-06-11,2.4
Sila Bay,2026-06-12,5.7
Sila Bay,2026-06-13,4.5
Sila Bay,2026-06-14,2.2
Sila Bay,2026-06-15,1.0
Sila Bay,2026-06-16,2.9
Sila Bay,2026-06-17,1.4
Sila Bay,2026-06-18,2.3
Sila Bay,2026-06-19,1.2
Sila Bay,2026-06-20,0.4
Sila Bay,2026-06-21,0.1
Sila Bay,2026-06-22,3.8
Sila Bay,2026-06-23,2.0
Sila Bay,2026-06-24,3.0
Sila Bay,2026-06-25,4.7
Sila Bay,2026-06-26,3.4
Sila Bay,2026-06-27,1.1
Sila Bay,2026-06-28,4.5
Sila Bay,2026-06-29,7.6
Sila Bay,2026-06-30,6.6
Sila Bay,2026-07-01,6.4
Sila Bay,2026-07-02,5.9
Sila Bay,2026-07-03,4.1
Sila Bay,2026-07-04,3.5
Sila Bay,2026-07-05,-0.4
Sila Bay,2026-07-06,-0.8
Sila Bay,2026-07-07,-1.7
Sila Bay,2026-07-08,-2.6
Sila Bay,2026-07-09,-0.2
Sila Bay,2026-07-10,1.3
Sila Bay,2026-07-11,4.8
Sila Bay,2026-07-12,0.4
Sila Bay,2026-07-13,0.3
Sila Bay,2026-07-14,-0.1
Sila Bay,2026-07-15,3.1
Sila Bay,2026-07-16,5.2
Sila Bay,2026-07-17,5.4
Sila Bay,2026-07-18,5.5
Sila Bay,2026-07-19,4.3
Sila Bay,2026-07-20,3.7
Sila Bay,2026-07-21,3.3
Sila Bay,2026-07-22,-0.3
Sila Bay,2026-07-23,3.9
Sila Bay,2026-07-24,5.4
Sila Bay,2026-07-25,8.7
Sila Bay,2026-07-26,10.0
Sila Bay,2026-07-27,9.8
Sila Bay,2026-07-28,10.3
Sila Bay,2026-07-29,6.7
Sila Bay,2026-07-30,4.8
Sila Bay,2026-07-31,6.3
Sila Bay,2026-08-01,5.5
Sila Bay,2026-08-02,3.0
Sila Bay,2026-08-03,3.4
Sila Bay,2026-08-04,1.8
Sila Bay,2026-08-05,2.5
Sila Bay,2026-08-06,5.5
Sila Bay,2026-08-07,3.6
Sila Bay,2026-08-08,3.2
Sila Bay,2026-08-09,4.5
Sila Bay,2026-08-10,4.5
Sila Bay,2026-08-11,4.9
Sila Bay,2026-08-12,3.6
Sila Bay,2026-08-13,3.3
Sila Bay,2026-08-14,-0.3
Sila Bay,2026-08-15,0.4
Sila Bay,2026-08-16,3.3
Sila Bay,2026-08-17,1.7
Sila Bay,2026-08-18,1.9
Sila Bay,2026-08-19,3.6
Sila Bay,2026-08-20,5.7
Sila Bay,2026-08-21,7.3
Sila Bay,2026-08-22,5.1
Sila Bay,2026-08-23,4.2
Sila Bay,2026-08-24,7.0
Sila Bay,2026-08-25,5.5
Sila Bay,2026-08-26,5.6
Sila Bay,2026-08-27,3.7
Sila Bay,2026-08-28,2.5
Sila Bay,2026-08-29,-2.4
Sila Bay,2026-08-30,-2.3
Sila Bay,2026-08-31,-5.1
Sila Bay,2026-09-01,-5.4
Sila Bay,2026-09-02,-5.6
Sila Bay,2026-09-03,-1.7
Sila Bay,2026-09-04,0.4
Sila Bay,2026-09-05,1.4
Sila Bay,2026-09-06,0.5
Sila Bay,2026-09-07,-1.8
Sila Bay,2026-09-08,-0.3
Sila Bay,2026-09-09,-1.5
Sila Bay,2026-09-10,-1.3
Sila Bay,2026-09-11,0.8
Sila Bay,2026-09-12,0.4
Sila Bay,2026-09-13,0.3
Sila Bay,2026-09-14,-1.6
Sila Bay,2026-09-15,0.7
Sila Bay,2026-09-16,1.5
Sila Bay,2026-09-17,2.5
Sila Bay,2026-09-18,4.9
Sila Bay,2026-09-19,0.7
Sila Bay,2026-09-20,0.3
Sila Bay,2026-09-21,1.3
Sila Bay,2026-09-22,1.3
Sila Bay,2026-09-23,1.3
Sila Bay,2026-09-24,1.6
Sila Bay,2026-09-25,-2.3
Sila Bay,2026-09-26,-2.5
Sila Bay,2026-09-27,-0.2
Sila Bay,2026-09-28,-0.9
Sila Bay,2026-09-29,-1.7
Sila Bay,2026-09-30,-0.3
Sila Bay,2026-10-01,-4.7
Sila Bay,2026-10-02,-3.7
Sila Bay,2026-10-03,-0.6
Sila Bay,2026-10-04,-1.9
Sila Bay,2026-10-05,-4.3
Sila Bay,2026-10-06,-3.3
Sila Bay,2026-10-07,-4.7
Sila Bay,2026-10-08,-6.7
Sila Bay,2026-10-09,-6.2
Sila Bay,2026-10-10,-9.9
Sila Bay,2026-10-11,-7.7
Sila Bay,2026-10-12,-10.3
Sila Bay,2026-10-13,-10.9
Sila Bay,2026-10-14,-8.5
Sila Bay,2026-10-15,-8.4
Sila Bay,2026-10-16,-7.7
Sila Bay,2026-10-17,-4.5
Sila Bay,2026-10-18,-1.6
Sila Bay,2026-10-19,2.0
Sila Bay,2026-10-20,-1.4
Sila Bay,2026-10-21,-0.7
Sila Bay,2026-10-22,-6.5
Sila Bay,2026-10-23,-5.1
Sila Bay,2026-10-24,-2.8
Sila Bay,2026-10-25,-6.1
Sila Bay,2026-10-26,-5.8
Sila Bay,2026-10-27,-4.6
Sila Bay,2026-10-28,-6.3
Sila Bay,2026-10-29,-8.9
Sila Bay,2026-10-30,-5.6
Sila Bay,2026-10-31,-10.3
Sila Bay,2026-11-01,-10.2
Sila Bay,2026-11-02,-8.1
Sila Bay,2026-11-03,-8.4
Sila Bay,2026-11-04,-5.1
Sila Bay,2026-11-05,-2.7
Sila Bay,2026-11-06,-3.5
Sila Bay,2026-11-07,-0.7
Sila Bay,2026-11-08,-1.2
Sila Bay,2026-11-09,-7.2
Sila Bay,2026-11-10,-9.6
Sila Bay,2026-11-11,-9.9
Sila Bay,2026-11-12,-10.4
Sila Bay,2026-11-13,-16.2
Sila Bay,2026-11-14,-9.5
Sila Bay,2026-11-15,-15.3
Sila Bay,2026-11-16,-18.8
Sila Bay,2026-11-17,-17.0
Sila Bay,2026-11-18,-16.4
Sila Bay,2026-11-19,-12.0
Sila Bay,2026-11-20,-12.4
Sila Bay,2026-11-21,-12.3
Sila Bay,2026-11-22,-11.2
Sila Bay,2026-11-23,-14.7
Sila Bay,2026-11-24,-19.4
Sila Bay,2026-11-25,-20.6
Sila Bay,2026-11-26,-17.1
Sila Bay,2026-11-27,-18.4
Sila Bay,2026-11-28,-14.7
Sila Bay,2026-11-29,-17.3
Sila Bay,2026-11-30,-15.4
Sila Bay,2026-12-01,-16.2
Sila Bay,2026-12-02,-14.3
Sila Bay,2026-12-03,-15.5
Sila Bay,2026-12-04,-15.9
Sila Bay,2026-12-05,-18.3
Sila Bay,2026-12-06,-14.8
Sila Bay,2026-12-07,-16.2
Sila Bay,2026-12-08,-15.6
Sila Bay,2026-12-09,-14.7
Sila Bay,2026-12-10,-19.0
Sila Bay,2026-12-11,-22.3
Sila Bay,2026-12-12,-22.5
Sila Bay,2026-12-13,-18.2
Sila Bay,2026-12-14,-22.6
Sila Bay,2026-12-15,-26.1
Sila Bay,2026-12-16,-28.8
Sila Bay,2026-12-17,-29.0
Sila Bay,2026-12-18,-31.5
Sila Bay,2026-12-19,-32.7
Sila Bay,2026-12-20,-29.1
Sila Bay,2026-12-21,-31.8
Sila Bay,2026-12-22,-30.3
Sila Bay,2026-12-23,-33.1
Sila Bay,2026-12-24,-32.1
Sila Bay,2026-12-25,-28.8
Sila Bay,2026-12-26,-34.9
Sila Bay,2026-12-27,-32.7
Sila Bay,2026-12-28,-30.4
Sila Bay,2026-12-29,-29.5
Sila Bay,2026-12-30,-27.7
Sila Bay,2026-12-31,-25.8
Sila Bay,2027-01-01,-30.3
Sila Bay,2027-01-02,-29.8
Sila Bay,2027-01-03,-26.7
Sila Bay,2027-01-04,-21.9
Sila Bay,2027-01-05,-27.5
Sila Bay,2027-01-06,-29.3
Sila Bay,2027-01-07,-33.5
Sila Bay,2027-01-08,-32.1
Sila Bay,2027-01-09,-34.8
Sila Bay,2027-01-10,-36.6
Sila Bay,2027-01-11,-31.8
Sila Bay,2027-01-12,-22.6
Sila Bay,2027-01-13,-30.8
Sila Bay,2027-01-14,-24.0
Sila Bay,2027-01-15,-27.8
Sila Bay,2027-01-16,-25.1
Sila Bay,2027-01-17,-24.1
Sila Bay,2027-01-18,-20.2
Sila Bay,2027-01-19,-22.2
Sila Bay,2027-01-20,-26.1
Sila Bay,2027-01-21,-26.5
Sila Bay,2027-01-22,-23.7
Sila Bay,2027-01-23,-27.5
Sila Bay,2027-01-24,-25.9
Sila Bay,2027-01-25,-26.1
Sila Bay,2027-01-26,-25.6
Sila Bay,2027-01-27,-25.8
Sila Bay,2027-01-28,-23.8
Sila Bay,2027-01-29,-21.5
Sila Bay,2027-01-30,-23.6
Sila Bay,2027-01-31,-25.5
Sila Bay,2027-02-01,-33.6
Sila Bay,2027-02-02,-35.4
Sila Bay,2027-02-03,-39.2
Sila Bay,2027-02-04,-34.2
Sila Bay,2027-02-05,-36.6
Sila Bay,2027-02-06,-37.1
Sila Bay,2027-02-07,-33.0
Sila Bay,2027-02-08,-28.1
Sila Bay,2027-02-09,-23.3
Sila Bay,2027-02-10,-27.0
Sila Bay,2027-02-11,-26.0
Sila Bay,2027-02-12,-22.1
Sila Bay,2027-02-13,-26.0
Sila Bay,2027-02-14,-26.8
Sila Bay,2027-02-15,-31.0
Sila Bay,2027-02-16,-32.2
Sila Bay,2027-02-17,-28.4
Sila Bay,2027-02-18,-27.5
Sila Bay,2027-02-19,-28.4
Sila Bay,2027-02-20,-29.7
Sila Bay,2027-02-21,-23.4
Sila Bay,2027-02-22,-21.1
Sila Bay,2027-02-23,-26.2
Sila Bay,2027-02-24,-18.3
Sila Bay,2027-02-25,-21.0
Sila Bay,2027-02-26,-22.3
Sila Bay,2027-02-27,-24.4
Sila Bay,2027-02-28,-26.4
Sila Bay,2027-03-01,-23.7
Sila Bay,2027-03-02,-28.8
Sila Bay,2027-03-03,-27.7
Sila Bay,2027-03-04,-28.0
Sila Bay,2027-03-05,-21.0
Sila Bay,2027-03-06,-20.1
Sila Bay,2027-03-07,-19.2
Sila Bay,2027-03-08,-18.2
Sila Bay,2027-03-09,-17.0
Sila Bay,2027-03-10,-17.7
Sila Bay,2027-03-11,-27.0
Sila Bay,2027-03-12,-24.6
Sila Bay,2027-03-13,-25.1
Sila Bay,2027-03-14,-22.1
Sila Bay,2027-03-15,-20.9
Sila Bay,2027-03-16,-22.8
Sila Bay,2027-03-17,-25.5
Sila Bay,2027-03-18,-27.9
Sila Bay,2027-03-19,-25.5
Sila Bay,2027-03-20,-24.8
Sila Bay,2027-03-21,-26.8
Sila Bay,2027-03-22,-26.6
Sila Bay,2027-03-23,-24.1
Sila Bay,2027-03-24,-25.3
Sila Bay,2027-03-25,-24.5
Sila Bay,2027-03-26,-25.4
Sila Bay,2027-03-27,-32.3
Sila Bay,2027-03-28,-29.3
Sila Bay,2027-03-29,-26.8
Sila Bay,2027-03-30,-22.5
Sila Bay,2027-03-31,-17.5
Sila Bay,2027-04-01,-19.8
Sila Bay,2027-04-02,-17.5
Sila Bay,2027-04-03,-16.6
Sila Bay,2027-04-04,-16.4
Sila Bay,2027-04-05,-13.9
Sila Bay,2027-04-06,-11.8
Sila Bay,2027-04-07,-16.5
Sila Bay,2027-04-08,-11.9
Sila Bay,2027-04-09,-13.2
Sila Bay,2027-04-10,-15.6
Sila Bay,2027-04-11,-17.6
Sila Bay,2027-04-12,-17.7
Sila Bay,2027-04-13,-20.3
Sila Bay,2027-04-14,-15.9
Sila Bay,2027-04-15,-14.3
Sila Bay,2027-04-16,-16.8
Sila Bay,2027-04-17,-13.7
Sila Bay,2027-04-18,-13.0
Sila Bay,2027-04-19,-12.7
Sila Bay,2027-04-20,-10.0
Sila Bay,2027-04-21,-10.8
Sila Bay,2027-04-22,-11.8
Sila Bay,2027-04-23,-10.4
Sila Bay,2027-04-24,-15.6
Sila Bay,2027-04-25,-18.0
Sila Bay,2027-04-26,-15.2
Sila Bay,2027-04-27,-11.4
Sila Bay,2027-04-28,-15.7
Sila Bay,2027-04-29,-14.5
Sila Bay,2027-04-30,-15.3
Sila Bay,2027-05-01,-14.9
Sila Bay,2027-05-02,-12.2
Sila Bay,2027-05-03,-7.7
Sila Bay,2027-05-04,-3.4
Sila Bay,2027-05-05,-2.1
Sila Bay,2027-05-06,-1.7
Sila Bay,2027-05-07,-2.7
Sila Bay,2027-05-08,-8.3
Sila Bay,2027-05-09,-7.2
Sila Bay,2027-05-10,-10.1
Sila Bay,2027-05-11,-12.1
Sila Bay,2027-05-12,-10.7
Sila Bay,2027-05-13,-13.6
Sila Bay,2027-05-14,-7.8
Sila Bay,2027-05-15,-6.0
Sila Bay,2027-05-16,-5.0
Sila Bay,2027-05-17,-4.0
Sila Bay,2027-05-18,-3.6
Sila Bay,2027-05-19,-3.7
Sila Bay,2027-05-20,-2.3
Sila Bay,2027-05-21,-4.2
Sila Bay,2027-05-22,-3.5
Sila Bay,2027-05-23,-3.2
Sila Bay,2027-05-24,-1.5
Sila Bay,2027-05-25,-4.3
Sila Bay,2027-05-26,-3.5
Sila Bay,2027-05-27,-3.6
Sila Bay,2027-05-28,-2.0
Sila Bay,2027-05-29,-0.9
Sila Bay,2027-05-30,-0.8
Sila Bay,2027-05-31,-0.0
Sila Bay,2027-06-01,0.6
Sila Bay,2027-06-02,3.0
Sila Bay,2027-06-03,2.8
Sila Bay,2027-06-04,3.1
Sila Bay,2027-06-05,0.5
Sila Bay,2027-06-06,-0.1
Sila Bay,2027-06-07,1.4
Sila Bay,2027-06-08,3.2
Sila Bay,2027-06-09,0.6
Sila Bay,2027-06-10,0.5
Sila Bay,2027-06-11,-0.0
Sila Bay,2027-06-12,0.3
Sila Bay,2027-06-13,-0.5
Sila Bay,2027-06-14,-1.0
Sila Bay,2027-06-15,-0.6
Sila Bay,2027-06-16,0.1
Sila Bay,2027-06-17,2.3
Sila Bay,2027-06-18,0.6
Sila Bay,2027-06-19,-0.8
Sila Bay,2027-06-20,1.2
Sila Bay,2027-06-21,2.4
Sila Bay,2027-06-22,2.1
Sila Bay,2027-06-23,0.2
Sila Bay,2027-06-24,2.6
Sila Bay,2027-06-25,0.8
Sila Bay,2027-06-26,3.3
Sila Bay,2027-06-27,3.7
Sila Bay,2027-06-28,3.4
Sila Bay,2027-06-29,3.1
Sila Bay,2027-06-30,4.7
