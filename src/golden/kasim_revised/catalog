egf,Vùtx]²¿o;èÎè›˜n_Äw­@}û+>mˆ‚F%ßÂbIsongs.csvX4recording,isrc,artist,title
R1,GBAAA2600001,Ana,Bus
`