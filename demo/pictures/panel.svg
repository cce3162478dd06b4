<svg xmlns="http://www.w3.org/2000/svg" width="1000.0" height="762.3" viewBox="0 0 1000.0 762.3">
<path d="M281.2,102.9C294.7,116.4 308.2,129.9 321.7,143.4C335.7,157.4 349.7,171.4 363.8,185.5M398.5,220.2C412.5,234.2 426.5,248.2 440.6,262.3C457.8,279.5 477.4,297.3 477.4,321.7C477.4,342.0 460.9,358.5 440.6,358.5C424.6,358.5 411.5,350.1 399.4,339.5M363.7,304.3C349.7,290.3 335.7,276.3 321.7,262.3C304.4,245.0 284.8,227.2 284.8,202.8C284.8,186.9 293.3,173.7 303.9,161.7M339.0,126.0C353.1,112.0 367.1,98.0 381.1,83.9C406.4,58.7 443.6,52.9 474.4,66.4M519.0,102.9C532.5,116.4 546.0,129.9 559.4,143.4C573.5,157.4 587.5,171.4 601.5,185.5M636.2,220.2C650.3,234.2 664.3,248.2 678.3,262.3C692.3,276.3 706.3,290.3 720.3,304.3M756.0,339.5C768.1,350.1 781.2,358.5 797.2,358.5C821.5,358.5 839.4,339.0 856.6,321.7C870.1,308.2 883.6,294.7 897.1,281.2M933.6,236.7C947.1,205.9 941.3,168.6 916.1,143.4C902.2,129.5 888.3,115.7 874.5,101.8M831.1,66.4C800.2,52.9 763.0,58.7 737.7,83.9C723.7,98.0 709.7,112.0 695.7,126.0M660.9,160.8C646.9,174.8 632.9,188.8 618.9,202.8C604.8,216.8 590.8,230.9 576.8,244.9M541.7,280.6C531.0,292.6 522.6,305.7 522.6,321.7C522.6,342.0 539.1,358.5 559.4,358.5C583.8,358.5 601.6,339.0 618.9,321.7C632.9,307.7 646.9,293.6 661.0,279.6M696.1,244.0C706.7,231.9 715.2,218.8 715.2,202.8C715.2,178.5 695.6,160.6 678.3,143.4C664.8,129.9 651.3,116.4 637.9,102.9M593.3,66.4C562.5,52.9 525.2,58.7 500.0,83.9C486.0,98.0 471.9,112.0 457.9,126.0M423.2,160.7C409.2,174.8 395.2,188.8 381.1,202.8C367.1,216.8 353.1,230.8 339.1,244.8M303.4,280.0C291.4,290.7 278.2,299.1 262.3,299.1C237.9,299.1 220.1,279.5 202.8,262.3C188.8,248.2 174.8,234.2 160.7,220.2M126.0,185.5C112.0,171.4 98.0,157.4 83.9,143.4C57.3,116.8 35.8,81.7 58.7,58.7C76.2,41.3 100.6,49.6 123.0,66.2M162.4,102.9C175.8,116.4 189.3,129.9 202.8,143.4C220.1,160.6 239.7,178.5 239.7,202.8C239.7,218.8 231.3,231.9 220.6,244.0M185.5,279.6C171.4,293.6 157.4,307.7 143.4,321.7C129.9,335.2 116.4,348.7 102.9,362.1M66.4,406.7C52.9,437.5 58.7,474.8 83.9,500.0C98.0,514.0 112.0,528.1 126.0,542.1M160.7,576.8C174.8,590.8 188.8,604.8 202.8,618.9C216.3,632.4 229.8,645.8 243.3,659.3M287.8,695.8C318.6,709.4 355.9,703.5 381.1,678.3C395.2,664.3 409.2,650.3 423.2,636.2M458.3,600.6C469.0,588.5 477.4,575.4 477.4,559.4C477.4,535.1 457.8,517.3 440.6,500.0C426.6,486.0 412.5,472.0 398.5,458.0M362.8,422.8C350.8,412.1 337.7,403.7 321.7,403.7C297.3,403.7 279.5,423.3 262.3,440.6C248.2,454.6 234.2,468.6 220.2,482.6M185.4,517.4C171.4,531.4 157.4,545.4 143.4,559.4C129.9,572.9 116.4,586.4 102.9,599.9M66.2,639.2C49.6,661.6 41.3,686.1 58.7,703.5C81.7,726.5 116.8,704.9 143.4,678.3C157.4,664.3 171.4,650.3 185.5,636.2M220.6,600.6C231.3,588.5 239.7,575.4 239.7,559.4C239.7,535.1 220.1,517.3 202.8,500.0C188.8,486.0 174.8,471.9 160.7,457.9M126.0,423.2C112.0,409.2 98.0,395.2 83.9,381.1C58.7,355.9 52.9,318.6 66.4,287.8M102.9,243.3C116.4,229.8 129.9,216.3 143.4,202.8C157.4,188.8 171.4,174.8 185.4,160.8M220.2,126.0C234.2,112.0 248.2,98.0 262.3,83.9C287.5,58.7 324.8,52.9 355.6,66.4M400.1,102.9C413.6,116.4 427.1,129.9 440.6,143.4C454.6,157.4 468.6,171.4 482.6,185.5M517.4,220.2C531.4,234.2 545.4,248.2 559.4,262.3C573.4,276.3 587.5,290.3 601.5,304.3M637.2,339.5C649.2,350.1 662.3,358.5 678.3,358.5C702.7,358.5 720.5,339.0 737.7,321.7C751.8,307.7 765.8,293.6 779.8,279.6M814.6,244.8C828.6,230.8 842.6,216.8 856.6,202.8C870.1,189.3 883.6,175.8 897.1,162.4M933.8,123.0C950.4,100.6 958.7,76.2 941.3,58.7C918.3,35.8 883.2,57.3 856.6,83.9C842.6,98.0 828.6,112.0 814.5,126.0M779.4,161.7C768.7,173.7 760.3,186.9 760.3,202.8C760.3,227.2 779.9,245.0 797.2,262.3C811.2,276.3 825.2,290.3 839.2,304.3M874.0,339.0C888.0,353.1 902.0,367.1 916.1,381.1C941.3,406.4 947.1,443.6 933.6,474.4M897.1,519.0C883.6,532.5 870.1,546.0 856.6,559.4C842.6,573.4 828.6,587.5 814.6,601.5M779.8,636.2C765.8,650.3 751.8,664.3 737.7,678.3C712.5,703.5 675.2,709.4 644.4,695.8M599.9,659.3C586.4,645.8 572.9,632.4 559.4,618.9C542.2,601.6 522.6,583.8 522.6,559.4C522.6,543.5 531.0,530.3 541.7,518.3M576.8,482.6C590.9,468.6 604.9,454.6 618.9,440.6C636.1,423.3 653.9,403.7 678.3,403.7C694.3,403.7 707.4,412.1 719.4,422.8M755.2,458.0C769.2,472.0 783.2,486.0 797.2,500.0C811.2,514.0 825.2,528.1 839.3,542.1M874.0,576.8C888.0,590.8 902.0,604.8 916.1,618.9C942.7,645.5 964.2,680.6 941.3,703.5C923.8,721.0 899.4,712.7 877.0,696.1M837.6,659.3C824.2,645.8 810.7,632.4 797.2,618.9C779.9,601.6 760.3,583.8 760.3,559.4C760.3,543.5 768.7,530.3 779.4,518.3M814.5,482.6C828.6,468.6 842.6,454.6 856.6,440.6C870.1,427.1 883.6,413.6 897.1,400.1M933.6,355.6C947.1,324.8 941.3,287.5 916.1,262.3C902.0,248.2 888.0,234.2 874.0,220.2M839.3,185.5C825.2,171.4 811.2,157.4 797.2,143.4C783.7,129.9 770.2,116.4 756.7,102.9M712.2,66.4C681.4,52.9 644.1,58.7 618.9,83.9C604.8,98.0 590.8,112.0 576.8,126.0M542.1,160.7C528.1,174.8 514.0,188.8 500.0,202.8C486.0,216.8 471.9,230.9 457.9,244.9M423.2,279.7C409.1,293.7 395.1,307.7 381.1,321.7C363.9,339.0 346.1,358.5 321.7,358.5C301.0,358.5 282.9,344.3 262.3,344.3C246.3,344.3 233.1,352.7 221.1,363.3M185.5,398.5C171.4,412.5 157.4,426.5 143.4,440.6C129.9,454.0 116.4,467.5 102.9,481.0M66.4,525.6C52.9,556.4 58.7,593.6 83.9,618.9C97.8,632.7 111.7,646.6 125.5,660.4M168.9,695.8C199.8,709.4 237.0,703.5 262.3,678.3C276.3,664.3 290.3,650.3 304.3,636.2M339.1,601.5C353.1,587.5 367.1,573.4 381.1,559.4C395.1,545.4 409.1,531.4 423.2,517.4M458.3,481.7C469.0,469.7 477.4,456.5 477.4,440.6C477.4,420.2 460.9,403.7 440.6,403.7C416.2,403.7 398.4,423.3 381.1,440.6C367.1,454.6 353.1,468.6 339.0,482.6M303.9,518.3C293.3,530.3 284.8,543.5 284.8,559.4C284.8,583.8 304.4,601.6 321.7,618.9C335.2,632.4 348.7,645.8 362.1,659.3M406.7,695.8C437.5,709.4 474.8,703.5 500.0,678.3C514.0,664.3 528.1,650.3 542.1,636.2M576.8,601.5C590.9,587.5 604.9,573.4 618.9,559.4C632.9,545.4 646.9,531.4 660.9,517.4M695.7,482.6C709.7,468.6 723.7,454.6 737.7,440.6C755.0,423.3 772.8,403.7 797.2,403.7C813.1,403.7 826.3,412.1 838.3,422.8M874.0,457.9C888.0,471.9 902.0,486.0 916.1,500.0C941.3,525.2 947.1,562.5 933.6,593.3M898.2,636.7C884.3,650.6 870.5,664.5 856.6,678.3C831.4,703.5 794.1,709.4 763.3,695.8M718.8,659.3C705.3,645.8 691.8,632.4 678.3,618.9C664.3,604.8 650.3,590.8 636.2,576.8M601.5,542.1C587.5,528.1 573.5,514.0 559.4,500.0C542.2,482.7 522.6,464.9 522.6,440.6C522.6,420.2 539.1,403.7 559.4,403.7C575.4,403.7 588.5,412.1 600.6,422.8M636.3,458.0C650.3,472.0 664.3,486.0 678.3,500.0C695.6,517.3 715.2,535.1 715.2,559.4C715.2,575.4 706.7,588.5 696.1,600.6M661.0,636.2C646.9,650.3 632.9,664.3 618.9,678.3C593.6,703.5 556.4,709.4 525.6,695.8M481.0,659.3C467.5,645.8 454.0,632.4 440.6,618.9C426.5,604.8 412.5,590.8 398.5,576.8M363.8,542.1C349.7,528.1 335.7,514.0 321.7,500.0C307.7,486.0 293.7,472.0 279.7,458.0M244.9,423.2C230.9,409.2 216.8,395.2 202.8,381.1C188.8,367.1 174.8,353.1 160.7,339.0M126.0,304.3C112.0,290.3 98.0,276.3 83.9,262.3C58.7,237.0 52.9,199.8 66.4,168.9M101.8,125.5C115.7,111.7 129.5,97.8 143.4,83.9C168.6,58.7 205.9,52.9 236.7,66.4" fill="none" stroke="#1f2624" stroke-width="32.7"/>
<path d="M281.2,102.9C294.7,116.4 308.2,129.9 321.7,143.4C335.7,157.4 349.7,171.4 363.8,185.5M398.5,220.2C412.5,234.2 426.5,248.2 440.6,262.3C457.8,279.5 477.4,297.3 477.4,321.7C477.4,342.0 460.9,358.5 440.6,358.5C424.6,358.5 411.5,350.1 399.4,339.5M363.7,304.3C349.7,290.3 335.7,276.3 321.7,262.3C304.4,245.0 284.8,227.2 284.8,202.8C284.8,186.9 293.3,173.7 303.9,161.7M339.0,126.0C353.1,112.0 367.1,98.0 381.1,83.9C406.4,58.7 443.6,52.9 474.4,66.4M519.0,102.9C532.5,116.4 546.0,129.9 559.4,143.4C573.5,157.4 587.5,171.4 601.5,185.5M636.2,220.2C650.3,234.2 664.3,248.2 678.3,262.3C692.3,276.3 706.3,290.3 720.3,304.3M756.0,339.5C768.1,350.1 781.2,358.5 797.2,358.5C821.5,358.5 839.4,339.0 856.6,321.7C870.1,308.2 883.6,294.7 897.1,281.2M933.6,236.7C947.1,205.9 941.3,168.6 916.1,143.4C902.2,129.5 888.3,115.7 874.5,101.8M831.1,66.4C800.2,52.9 763.0,58.7 737.7,83.9C723.7,98.0 709.7,112.0 695.7,126.0M660.9,160.8C646.9,174.8 632.9,188.8 618.9,202.8C604.8,216.8 590.8,230.9 576.8,244.9M541.7,280.6C531.0,292.6 522.6,305.7 522.6,321.7C522.6,342.0 539.1,358.5 559.4,358.5C583.8,358.5 601.6,339.0 618.9,321.7C632.9,307.7 646.9,293.6 661.0,279.6M696.1,244.0C706.7,231.9 715.2,218.8 715.2,202.8C715.2,178.5 695.6,160.6 678.3,143.4C664.8,129.9 651.3,116.4 637.9,102.9M593.3,66.4C562.5,52.9 525.2,58.7 500.0,83.9C486.0,98.0 471.9,112.0 457.9,126.0M423.2,160.7C409.2,174.8 395.2,188.8 381.1,202.8C367.1,216.8 353.1,230.8 339.1,244.8M303.4,280.0C291.4,290.7 278.2,299.1 262.3,299.1C237.9,299.1 220.1,279.5 202.8,262.3C188.8,248.2 174.8,234.2 160.7,220.2M126.0,185.5C112.0,171.4 98.0,157.4 83.9,143.4C57.3,116.8 35.8,81.7 58.7,58.7C76.2,41.3 100.6,49.6 123.0,66.2M162.4,102.9C175.8,116.4 189.3,129.9 202.8,143.4C220.1,160.6 239.7,178.5 239.7,202.8C239.7,218.8 231.3,231.9 220.6,244.0M185.5,279.6C171.4,293.6 157.4,307.7 143.4,321.7C129.9,335.2 116.4,348.7 102.9,362.1M66.4,406.7C52.9,437.5 58.7,474.8 83.9,500.0C98.0,514.0 112.0,528.1 126.0,542.1M160.7,576.8C174.8,590.8 188.8,604.8 202.8,618.9C216.3,632.4 229.8,645.8 243.3,659.3M287.8,695.8C318.6,709.4 355.9,703.5 381.1,678.3C395.2,664.3 409.2,650.3 423.2,636.2M458.3,600.6C469.0,588.5 477.4,575.4 477.4,559.4C477.4,535.1 457.8,517.3 440.6,500.0C426.6,486.0 412.5,472.0 398.5,458.0M362.8,422.8C350.8,412.1 337.7,403.7 321.7,403.7C297.3,403.7 279.5,423.3 262.3,440.6C248.2,454.6 234.2,468.6 220.2,482.6M185.4,517.4C171.4,531.4 157.4,545.4 143.4,559.4C129.9,572.9 116.4,586.4 102.9,599.9M66.2,639.2C49.6,661.6 41.3,686.1 58.7,703.5C81.7,726.5 116.8,704.9 143.4,678.3C157.4,664.3 171.4,650.3 185.5,636.2M220.6,600.6C231.3,588.5 239.7,575.4 239.7,559.4C239.7,535.1 220.1,517.3 202.8,500.0C188.8,486.0 174.8,471.9 160.7,457.9M126.0,423.2C112.0,409.2 98.0,395.2 83.9,381.1C58.7,355.9 52.9,318.6 66.4,287.8M102.9,243.3C116.4,229.8 129.9,216.3 143.4,202.8C157.4,188.8 171.4,174.8 185.4,160.8M220.2,126.0C234.2,112.0 248.2,98.0 262.3,83.9C287.5,58.7 324.8,52.9 355.6,66.4M400.1,102.9C413.6,116.4 427.1,129.9 440.6,143.4C454.6,157.4 468.6,171.4 482.6,185.5M517.4,220.2C531.4,234.2 545.4,248.2 559.4,262.3C573.4,276.3 587.5,290.3 601.5,304.3M637.2,339.5C649.2,350.1 662.3,358.5 678.3,358.5C702.7,358.5 720.5,339.0 737.7,321.7C751.8,307.7 765.8,293.6 779.8,279.6M814.6,244.8C828.6,230.8 842.6,216.8 856.6,202.8C870.1,189.3 883.6,175.8 897.1,162.4M933.8,123.0C950.4,100.6 958.7,76.2 941.3,58.7C918.3,35.8 883.2,57.3 856.6,83.9C842.6,98.0 828.6,112.0 814.5,126.0M779.4,161.7C768.7,173.7 760.3,186.9 760.3,202.8C760.3,227.2 779.9,245.0 797.2,262.3C811.2,276.3 825.2,290.3 839.2,304.3M874.0,339.0C888.0,353.1 902.0,367.1 916.1,381.1C941.3,406.4 947.1,443.6 933.6,474.4M897.1,519.0C883.6,532.5 870.1,546.0 856.6,559.4C842.6,573.4 828.6,587.5 814.6,601.5M779.8,636.2C765.8,650.3 751.8,664.3 737.7,678.3C712.5,703.5 675.2,709.4 644.4,695.8M599.9,659.3C586.4,645.8 572.9,632.4 559.4,618.9C542.2,601.6 522.6,583.8 522.6,559.4C522.6,543.5 531.0,530.3 541.7,518.3M576.8,482.6C590.9,468.6 604.9,454.6 618.9,440.6C636.1,423.3 653.9,403.7 678.3,403.7C694.3,403.7 707.4,412.1 719.4,422.8M755.2,458.0C769.2,472.0 783.2,486.0 797.2,500.0C811.2,514.0 825.2,528.1 839.3,542.1M874.0,576.8C888.0,590.8 902.0,604.8 916.1,618.9C942.7,645.5 964.2,680.6 941.3,703.5C923.8,721.0 899.4,712.7 877.0,696.1M837.6,659.3C824.2,645.8 810.7,632.4 797.2,618.9C779.9,601.6 760.3,583.8 760.3,559.4C760.3,543.5 768.7,530.3 779.4,518.3M814.5,482.6C828.6,468.6 842.6,454.6 856.6,440.6C870.1,427.1 883.6,413.6 897.1,400.1M933.6,355.6C947.1,324.8 941.3,287.5 916.1,262.3C902.0,248.2 888.0,234.2 874.0,220.2M839.3,185.5C825.2,171.4 811.2,157.4 797.2,143.4C783.7,129.9 770.2,116.4 756.7,102.9M712.2,66.4C681.4,52.9 644.1,58.7 618.9,83.9C604.8,98.0 590.8,112.0 576.8,126.0M542.1,160.7C528.1,174.8 514.0,188.8 500.0,202.8C486.0,216.8 471.9,230.9 457.9,244.9M423.2,279.7C409.1,293.7 395.1,307.7 381.1,321.7C363.9,339.0 346.1,358.5 321.7,358.5C301.0,358.5 282.9,344.3 262.3,344.3C246.3,344.3 233.1,352.7 221.1,363.3M185.5,398.5C171.4,412.5 157.4,426.5 143.4,440.6C129.9,454.0 116.4,467.5 102.9,481.0M66.4,525.6C52.9,556.4 58.7,593.6 83.9,618.9C97.8,632.7 111.7,646.6 125.5,660.4M168.9,695.8C199.8,709.4 237.0,703.5 262.3,678.3C276.3,664.3 290.3,650.3 304.3,636.2M339.1,601.5C353.1,587.5 367.1,573.4 381.1,559.4C395.1,545.4 409.1,531.4 423.2,517.4M458.3,481.7C469.0,469.7 477.4,456.5 477.4,440.6C477.4,420.2 460.9,403.7 440.6,403.7C416.2,403.7 398.4,423.3 381.1,440.6C367.1,454.6 353.1,468.6 339.0,482.6M303.9,518.3C293.3,530.3 284.8,543.5 284.8,559.4C284.8,583.8 304.4,601.6 321.7,618.9C335.2,632.4 348.7,645.8 362.1,659.3M406.7,695.8C437.5,709.4 474.8,703.5 500.0,678.3C514.0,664.3 528.1,650.3 542.1,636.2M576.8,601.5C590.9,587.5 604.9,573.4 618.9,559.4C632.9,545.4 646.9,531.4 660.9,517.4M695.7,482.6C709.7,468.6 723.7,454.6 737.7,440.6C755.0,423.3 772.8,403.7 797.2,403.7C813.1,403.7 826.3,412.1 838.3,422.8M874.0,457.9C888.0,471.9 902.0,486.0 916.1,500.0C941.3,525.2 947.1,562.5 933.6,593.3M898.2,636.7C884.3,650.6 870.5,664.5 856.6,678.3C831.4,703.5 794.1,709.4 763.3,695.8M718.8,659.3C705.3,645.8 691.8,632.4 678.3,618.9C664.3,604.8 650.3,590.8 636.2,576.8M601.5,542.1C587.5,528.1 573.5,514.0 559.4,500.0C542.2,482.7 522.6,464.9 522.6,440.6C522.6,420.2 539.1,403.7 559.4,403.7C575.4,403.7 588.5,412.1 600.6,422.8M636.3,458.0C650.3,472.0 664.3,486.0 678.3,500.0C695.6,517.3 715.2,535.1 715.2,559.4C715.2,575.4 706.7,588.5 696.1,600.6M661.0,636.2C646.9,650.3 632.9,664.3 618.9,678.3C593.6,703.5 556.4,709.4 525.6,695.8M481.0,659.3C467.5,645.8 454.0,632.4 440.6,618.9C426.5,604.8 412.5,590.8 398.5,576.8M363.8,542.1C349.7,528.1 335.7,514.0 321.7,500.0C307.7,486.0 293.7,472.0 279.7,458.0M244.9,423.2C230.9,409.2 216.8,395.2 202.8,381.1C188.8,367.1 174.8,353.1 160.7,339.0M126.0,304.3C112.0,290.3 98.0,276.3 83.9,262.3C58.7,237.0 52.9,199.8 66.4,168.9M101.8,125.5C115.7,111.7 129.5,97.8 143.4,83.9C168.6,58.7 205.9,52.9 236.7,66.4" fill="none" stroke="#2f7f6f" stroke-width="23.5"/>
</svg>
