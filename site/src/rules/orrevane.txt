The Herring Madonna; 1402; Gilders; The island's oldest painting, paid for by one great catch.
Brother Anselm's workshop; 1411–1424; Gilders; He learned his trade by copying the Herring Madonna.
Saint Orla Stills the Bees; 1431; Gilders; By Anselm's pupil, after the workshop had closed.
The Seven Doors Altarpiece; 1444–1449; Gilders; The Gilders at their richest. It took five years.
Angel with a Ledger; 1457; Gilders; Gold is getting dear: only the halo is gilded.
The Last Gold Ground; 1469; Gilders; Finished in secret, just after the ban on gold leaf.
First View of the Pans; 1481; Salt Painters; With gold banned, a gilder looks out of the window.
Ilse Varn's white years; 1492–1504; Salt Painters; She saw the First View as a child, and gave up color.
The Rakers at Noon; 1511; Salt Painters; Varn's return to color, and her masterpiece.
Treatise on Glare; 1519; Salt Painters; Varn, now old, explains how she painted the Rakers.
The Tide Table frescoes; 1528–1533; Salt Painters; Her followers paint the town hall by the Treatise.
Low Sun, Empty Pans; 1542; Salt Painters; The last bright picture before the Long Winter.
Woman Thawing Ink; 1551; Candle School; Painted indoors, in the last year of the Long Winter.
The Wick Trimmer; 1560; Candle School; Tomas Ebber's debut. He was a child in the Winter.
Ebber paints at court; 1568–1579; Candle School; The Wick Trimmer won him the duchess's favor.
Supper by One Flame; 1587; Candle School; Ebber, dismissed from court, can afford one candle.
The Moth Catchers; 1596; Candle School; By Ebber's daughter, in the year of his death.
Snuffed; 1607; Candle School; Almost wholly black. The school could go no further.
The New Quay; 1621; Harbor School; The first picture of the newly opened free port.
The Maar brothers' studio; 1630–1641; Harbor School; They sold ship portraits from a shed on the New Quay.
Fleet Becalmed; 1648; Harbor School; The elder Maar, working alone after their quarrel.
Wreck of the Patience; 1659; Harbor School; The younger Maar's answer to Fleet Becalmed.
The Underwriters' Panorama; 1667–1671; Harbor School; Ordered by the insurers who paid for the Patience.
Unloading the Bulbs; 1682; Harbor School; The last great ship picture shows the next craze arriving.
One Striped Tulip; 1691; Glasshouse Circle; Grown from the cargo in Unloading the Bulbs.
Madame Oriel's salon; 1699–1712; Glasshouse Circle; She bought the Striped Tulip, and invited its rivals.
Bouquet with Snail; 1718; Glasshouse Circle; A tribute to Madame Oriel, some years after her death.
The Great Florilegium; 1727–1734; Glasshouse Circle; Four hundred plates. The Snail is on the title page.
Impossible Garland; 1741; Glasshouse Circle; Every flower in the Florilegium, blooming at once.
Petals on a Cold Floor; 1750; Glasshouse Circle; Painted as the glasshouses stood broken by the hail.
Hill, Possibly; 1763; Fog Painters; With no hothouses left, Jon Sael goes outdoors.
Sael's moorland walks; 1772–1781; Fog Painters; Mocked for Hill, Possibly, he leaves town for years.
The Gray Exhibition; 1789; Fog Painters; Back from the moors, Sael is suddenly famous.
Ferry, Heard Not Seen; 1798; Fog Painters; By Una Dray, who swept the floor at the Exhibition.
Dray's Twelve Mornings; 1809–1814; Fog Painters; Her late series, in which even the ferry has gone.
Nothing at Dawn; 1823; Fog Painters; A blank canvas, or the school's summit. Opinions differ.
Manifesto of the Edge; 1838; Splinterists; Written in a rage at Nothing at Dawn.
Broken Window No. 1; 1847; Splinterists; The first picture to obey the Manifesto.
The Café Prism years; 1855–1866; Splinterists; Broken Window hung over the bar.
Duchess in Nine Pieces; 1874; Splinterists; The café has shut, and the rebels now paint royalty.
The Station Mosaics; 1883–1888; Splinterists; After the Duchess, a commission from the state.
Herring Madonna, Shattered; 1897; Splinterists; The island's first painting, remade by its last school.
The ban on gold leaf; 1466; ; The mint needed the gold, and the Gilders were finished.
The Long Winter; 1546–1551; ; It drove the painters from the salt pans to the fireside.
The free port opens; 1614; ; Trade draws the painters out of their dark rooms.
The Academy is founded; 1676; ; Its first home was the hall of the finished Panorama.
The Great Hailstorm; 1748; ; Ten minutes that broke every glasshouse on the island.
The lens works opens; 1831; ; People see sharp edges, and tire of fog.
